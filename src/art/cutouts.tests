// Random straight shapes on squared paper, and a slow and plain way of seeing what they hide.
import math { tau }
import random
import vectors { Vec2 }
import /src/geometry { Point }

pub data Cutout { rings: List<List<Point>>, is_opaque: Bool, is_even_odd: Bool }

// Its sides are level, upright or diagonal, between even numbers. So they cross at whole numbers,
// and often run along each other.
pub fn ring(edit rng: random.Rng) -> List<Point> {
  start = Point { x: 2 * rng.below(6), y: 2 * rng.below(6) }
  var line: List<Point> = [start]
  for _ in 0..rng.between(1, 5) {
    (last, squares) = (line[line.size - 1], 2 * rng.between(1, 3))
    line.push(Point {
      x: last.x + squares * rng.between(-1, 1),
      y: last.y + squares * rng.between(-1, 1),
    })
  }

  line.extend([
    Point { x: start.x + 2, y: line[line.size - 1].y },
    Point { x: start.x + 2, y: start.y },
    start,
  ])
  line.dedup()
  line
}

// Counts the turns that the outline makes around the point.
pub fn Cutout.hides(self, point: Vec2<F64>) -> Bool {
  var angle = 0.0
  for line in @rings {
    for i in 1..line.size {
      (a, b) = (line[i - 1].vector() - point, line[i].vector() - point)
      angle += a.cross(b).atan2(a.dot(b))
    }
  }

  turns = geometry.rounded(angle / tau)
  @is_opaque and if @is_even_odd { turns % 2 != 0 } else { turns != 0 }
}

// Goes along the line a step at a time, and lifts the pen where one fill lies on both sides.
pub fn visible_pieces(line: [Point], above: [Cutout]) -> List<List<Point>> {
  var pieces = List<List<Point>>(), is_drawing = false
  for side in 1..line.size {
    step = Point {
      x: (line[side].x - line[side - 1].x).sign(),
      y: (line[side].y - line[side - 1].y).sign(),
    }

    var from = line[side - 1]
    while from != line[side] {
      to = Point { x: from.x + step.x, y: from.y + step.y }
      (middle, aside) = (from.vector().mix(to.vector(), 0.5), step.vector().perpendicular() / 100)
      is_hidden = above.any(shape => shape.hides(middle + aside) and shape.hides(middle - aside))
      if not is_hidden {
        if not is_drawing { pieces.push([from]) }
        edit piece = pieces[pieces.size - 1]
        if is_drawing and from != line[side - 1] { piece.pop() }
        piece.push(to)
      }

      is_drawing = not is_hidden
      from = to
    }
  }

  pieces
}

// Whole numbers of hundredths, so that the tests' own sums are exact.
pub fn cents(point: Point) -> Text { "{point.x}e-2,{point.y}e-2" }

// Each square is this many hundredths wide.
pub fn points_text(line: [Point], square: Int = 100) -> Text {
  line.map(p => cents(Point { x: p.x * square, y: p.y * square })).join(" ")
}
