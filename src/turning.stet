// Measures how sharply a line turns at one of its points.
import vectors { Vec2 }
import ./geometry { Point, distance_squared }

// The degrees between the ways that the line comes from and goes to, as seen from `reach` before
// and after the point. It's 0 if the line doesn't get that far. A closed line goes on around.
pub fn degrees(line: [Point], at: Size, reach: Int) -> F64 {
  before = way_out(line, at, -1, reach) else return 0.0
  after = way_out(line, at, 1, reach) else return 0.0
  (-before.dot(after) / F64(reach * reach)).clamp(-1.0, 1.0).acos().to_degrees()
}

// Where the line leaves the circle of radius `reach` around a point, measured from that point.
// `direction` is 1 to follow it forward, and -1 for back.
fn way_out(line: [Point], at: Size, direction: Int, reach: Int) -> Vec2<F64>? {
  last = line.size - 1
  most = if line[0] == line[last] { last } else if direction > 0 { last - at } else { at }

  // A pen that rests can leave thousands of points in one spot, so the strides get longer.
  var inside = 0, outside = 0
  while distance_squared(line[at], step(line, at, direction * outside)) < reach * reach {
    if outside == most { return none }
    inside = outside
    outside = min(outside + 1 + outside / 32, most)
  }

  while outside - inside > 1 {
    middle = (inside + outside) / 2
    is_inside = distance_squared(line[at], step(line, at, direction * middle)) < reach * reach
    if is_inside { inside = middle } else { outside = middle }
  }

  crossing(
    step(line, at, direction * inside).vector() - line[at].vector(),
    step(line, at, direction * outside).vector() - line[at].vector(),
    F64(reach),
  )
}

// The point that's `steps` after this one. Only a closed line is followed past its ends.
fn step(line: [Point], at: Size, steps: Int) -> Point {
  (to, last) = (at + steps, line.size - 1)
  line[if to < 0 { to + last } else if to > last { to - last } else { to }]
}

// Where the way from `inside` to `outside` crosses a circle around the origin.
fn crossing(inside: Vec2<F64>, outside: Vec2<F64>, radius: F64) -> Vec2<F64> {
  along = (outside - inside).normalize_or_zero()
  ahead = inside.dot(along)
  inside + along * ((ahead * ahead + radius * radius - inside.length_squared()).sqrt() - ahead)
}
