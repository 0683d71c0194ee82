import random
import ./geometry { Point, distance_to_side }

// Points are close enough for sides that are upright, level or have no length to be common.
fn any_point(edit rng: random.Rng) -> Point {
  Point { x: 100 + 13 * rng.below(8), y: 100 + 13 * rng.below(8) }
}

test "a side and a point within reach of it find each other, and far ones don't" (seed: u32) {
  var rng = random.new(seed)
  (from, to, reach) = (any_point(edit rng), any_point(edit rng), F64(rng.between(2, 60)))
  side = Side { from: from.vector(), to: to.vector() }
  points = List.filled_by(2000, _ => Point { x: rng.below(300), y: rng.below(300) })
  var sides = Grid(:portrait, 20), dots = Grid(:portrait, 20), visited = Set<Size>()
  sides.add(7, side, reach)
  for id, p in points { dots.add(id, Side { from: p.vector(), to: p.vector() }, 0.0) }
  dots.visit_along(side, reach, id => { visited.add(id) })
  for id, p in points {
    gap = distance_to_side(p, from, to)
    if gap <= reach { expect sides.at(p.vector()) == [7] and visited.has(id) }
    if gap > 1.5 * (reach + 20) { expect sides.at(p.vector()) == [] and not visited.has(id) }
  }
}
