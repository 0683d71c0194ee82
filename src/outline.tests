import math
import random
import ./shapes { at, line, ring }
import ./sketches { hand_drawn }

fn corners(outline: Outline) -> List<Point> {
  var found = List<Point>()
  for i, point in outline.points {
    if outline.is_corner(i) { found.push(point) }
  }

  found
}

test "tiny lines are details, and the rest come longest first" {
  eye = line([(50, 50), (65, 50), (65, 65)])
  parts = study([line([(20, 20), (36, 20)]), eye, line([(20, 90), (120, 90)]), [at(5, 5)]])
  expect parts.details == [eye, [at(5, 5)]]
  expect parts.outlines.map(outline => outline.points.size) == [101, 17]
}

test "corners are found, and points along a side aren't corners" {
  zigzag = line([(20, 20), (50, 20), (80, 20), (80, 60), (120, 100), (160, 145)])
  expect corners(study([zigzag]).outlines[0]) == [at(80, 20), at(80, 60)]
}

test "a circle has no corners" {
  expect corners(study([ring(360, _ => 40)]).outlines[0]).is_empty()
}

test "a shaky line has no corners" {
  var rng = random.new(1)
  shaky = List.filled_by(500, i => Point { x: 200 + 3 * i, y: 500 + rng.between(-4, 4) })
  expect corners(study([shaky]).outlines[0]).is_empty()
}

test "a corner is found where the pen rested" {
  var rng = random.new(1)
  rest =
    List.filled_by(300, _ => Point { x: 900 + rng.between(-2, 2), y: 200 + rng.between(-2, 2) })
  found = corners(study([[at(20, 20)] + rest + [at(90, 90)]]).outlines[0])
  expect found.map(corner => distance(corner, at(90, 20)) < 3) == [true]
}

test "a turn counts from 25 degrees, whichever way its sides lie" {
  start = F64(each(0..90)).to_radians()
  for (degrees, count) in [(24.8, 0), (25.2, 1)] {
    ends = [start + math.pi, start + degrees.to_radians()].map(angle => Point {
      x: 1000 + geometry.rounded(700 * angle.cos()),
      y: 1000 + geometry.rounded(700 * angle.sin()),
    })

    expect corners(study([[ends[0], at(100, 100), ends[1]]]).outlines[0]).size == count
  }
}

test "no side has a corner to lose" (seed: u32) {
  var rng = random.new(seed)
  for outline in study(hand_drawn(edit rng).lines).outlines {
    expect not outline.sides().is_empty()
    for (first, last) in outline.sides() {
      for inside in first + 1..last { expect not outline.must_keep(inside) }
    }
  }
}

test "a loop starts at a corner, wherever the drawing starts it" {
  outline = study([line([(50, 20), (80, 20), (80, 80), (20, 80), (20, 20), (50, 20)])]).outlines[0]
  expect outline.is_loop() and outline.points[0] == at(80, 20)
  expect corners(outline) == [at(80, 80), at(20, 80), at(20, 20), at(80, 20)]
}

test "a hexagon's skeleton has no point along a side" {
  expect skeleton(study([ring(6, _ => 30)]).outlines[0].points, 30).size == 7
}

const teeth = line([(50, 20), (53, 24), (56, 20), (59, 24), (62, 20)])

fn ends(points: [Point]) -> (Point, Point) { (points[0], points[points.size - 1]) }

test "fine teeth are cut out of a line" {
  parts = study([[at(20, 20)] + teeth + [at(120, 20)]])
  expect parts.details.map(detail => ends(detail)) == [(at(50, 20), at(62, 20))]
  expect parts.outlines.map(outline => ends(outline.points))
    == [(at(62, 20), at(120, 20)), (at(20, 20), at(50, 20))]
}

test "a loop with teeth becomes one open line, with all its corners" {
  [outline] = study([[at(20, 20)] + teeth + line([(120, 20), (70, 90), (20, 20)])]).outlines
    else panic("expected one outline")
  expect ends(outline.points) == (at(62, 20), at(50, 20))
  expect corners(outline) == line([(62, 20), (120, 20), (70, 90), (20, 20), (50, 20)])
}

test "wide teeth are left for the dots" {
  expect study([line([(20, 20), (30, 30), (40, 20), (50, 30), (60, 20), (70, 30)])]).details
    .is_empty()
}

type Corners = Int where 6 <= it <= 12

// The teeth stick out of a circle, so one of them is often its farthest point.
test "a loop's teeth are one detail, wherever they are" (seed: u32, count: Corners) {
  var rng = random.new(seed)
  (tilt, radius) = (math.tau * rng.float(), F64(rng.between(400, 800)))
  around = List.filled_by(count + 8, i => {
    is_tooth = i < count
    angle = tilt + if is_tooth { F64(i) * 30 / radius } else { 0.55 * F64(i - count + 3) }
    reach = radius + if is_tooth { 40 * F64(i % 2) } else { 0.0 }
    Point {
      x: 1050 + geometry.rounded(reach * angle.cos()),
      y: 1300 + geometry.rounded(reach * angle.sin()),
    }
  })

  start = rng.below(around.size)
  details = study([around[start..] + around[..start + 1]]).details
  sharp = Set.of(around[1..count - 1])
  expect details.any(detail => Set.of(detail).has_all(sharp))
}
