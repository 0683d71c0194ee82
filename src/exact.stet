// Sides, lines and boxes whose points aren't rounded, in any units. geometry.stet has those that
// are rounded to the page.
import vectors { Vec2, vec2 }

pub data Side { from: Vec2<F64>, to: Vec2<F64> }

pub fn Side.length(self) -> F64 { (@to - @from).length() }

// How far the point is from the nearest part of the side.
pub fn Side.distance_to(self, point: Vec2<F64>) -> F64 {
  (along, offset) = (@to - @from, point - @from)
  if @from == @to { return offset.length() }
  (offset - along * (offset.dot(along) / along.length_squared()).clamp(0.0, 1.0)).length()
}

pub type Line = List<Vec2<F64>>

// The side that starts at this point of the line.
pub fn side_of(line: [Vec2<F64>], index: Size) -> Side {
  Side { from: line[index], to: line[index + 1] }
}

pub fn length(line: [Vec2<F64>]) -> F64 {
  var total = 0.0
  for i in 1..line.size { total += (line[i] - line[i - 1]).length() }
  total
}

// A point on the side of a line that starts at index `side`.
pub data Place { side: Size, at: Vec2<F64> }

// A stretch that's to be taken out of a line.
pub data Cut { start: Place, end: Place }

// What's left of a line before, between and after its cuts, which are in order. A piece may have no
// length.
pub fn pieces(line: [Vec2<F64>], cuts: [Cut]) -> List<Line> {
  var left = List<Line>(), from = line[0], next = 1
  for Cut { start, end } in cuts {
    left.push([from] + line[next..start.side + 1] + [start.at])
    from = end.at
    next = end.side + 1
  }

  left.push([from] + line[next..])
  left
}

// A box that includes its edges.
pub data Bounds { low: Vec2<F64>, high: Vec2<F64> }

// There has to be a point.
pub fn Bounds.of(points: [Vec2<F64>]) -> Bounds {
  var bounds = Bounds { low: points[0], high: points[0] }
  for point in points {
    bounds = Bounds { low: bounds.low.min(point), high: bounds.high.max(point) }
  }

  bounds
}

pub fn Bounds.size(self) -> Vec2<F64> { @high - @low }

pub fn Bounds.corners(self) -> [Vec2<F64>; 4] {
  [@low, vec2(@high.x, @low.y), @high, vec2(@low.x, @high.y)]
}

pub fn Bounds.grown(self, margin: F64) -> Bounds {
  Bounds { low: @low - vec2(margin, margin), high: @high + vec2(margin, margin) }
}

pub fn Bounds.meets(self, other: Bounds) -> Bool {
  @low.x <= other.high.x
    and other.low.x <= @high.x
    and @low.y <= other.high.y
    and other.low.y <= @high.y
}
