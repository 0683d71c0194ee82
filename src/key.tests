import random
import ./reader

fn any_point(edit rng: random.Rng) -> Point { Point { x: rng.below(2000), y: rng.below(2000) } }

// It wanders in short steps, as a printed line does.
fn any_line(edit rng: random.Rng) -> List<Point> {
  var line: List<Point> = [any_point(edit rng)]
  for i in 0..[0, 1, 16, 17, 300][rng.below(5)] {
    line.push(Point { x: line[i].x + rng.between(-30, 30), y: line[i].y + rng.between(-30, 30) })
  }

  line
}

test "a key passes two points just when one of its sides is near both" (seed: u32) {
  var rng = random.new(seed)
  lines = List.filled_by(rng.between(1, 4), _ => any_line(edit rng))
  key = Key(lines.map(line => line[..]))
  (sides, points) = (lines.flat_map(line => reader.segments(line)), lines.flatten())
  for _ in 0..10 {
    near = points[rng.below(points.size)]
    a = Point { x: near.x + rng.between(-40, 40), y: near.y + rng.between(-40, 40) }
    b = Point { x: a.x + rng.between(-10, 10), y: a.y }
    expect key.passes(a.vector(), b.vector(), 30)
      == sides.any(side => reader.is_near(a, [side], 30) and reader.is_near(b, [side], 30))
  }
}
