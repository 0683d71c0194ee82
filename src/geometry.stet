// Points and boxes on the page. Every length is a whole number of tenths of a millimeter, so the
// positions that the rules judge are exactly those that are printed. y grows downward.
// exact.stet has what isn't rounded.
import vectors { Vec2, vec2 }
import ./exact { Side }

pub const mm = 10

pub data Point { x: Int, y: Int }

pub fn Point.vector(self) -> Vec2<F64> { vec2(F64(@x), F64(@y)) }

pub fn Point.nearest(unrounded: Vec2<F64>) -> Point {
  Point { x: rounded(unrounded.x), y: rounded(unrounded.y) }
}

// A line as it's printed, which never has the same point twice in a row.
pub fn rounded_line(unrounded: [Vec2<F64>]) -> List<Point> {
  var line = unrounded.map(point => Point.nearest(point))
  line.dedup()
  line
}

pub fn distance(a: Point, b: Point) -> F64 { (a.vector() - b.vector()).length() }

pub fn distance_squared(a: Point, b: Point) -> Int {
  (a.x - b.x) * (a.x - b.x) + (a.y - b.y) * (a.y - b.y)
}

// Whether two points are at least `gap` apart.
pub spec fn are_apart(a: Point, b: Point, gap: Int) -> Bool {
  (a.x - b.x) * (a.x - b.x) + (a.y - b.y) * (a.y - b.y) >= gap * gap
}

// How far `p` is from the nearest point of the straight line between `from` and `to`.
pub fn distance_to_side(p: Point, from: Point, to: Point) -> F64 {
  Side { from: from.vector(), to: to.vector() }.distance_to(p.vector())
}

pub fn length(line: [Point]) -> F64 {
  var total = 0.0
  for i in 1..line.size { total += distance(line[i - 1], line[i]) }
  total
}

// The cosine of the angle between the directions from `corner` to `a` and to `b`.
pub fn cosine(corner: Point, a: Point, b: Point) -> F64 {
  to_a = (a.vector() - corner.vector()).normalize_or_zero()
  to_a.dot((b.vector() - corner.vector()).normalize_or_zero())
}

// Calls `visit` with points after `from`, up to and including `to`, about `step` apart or closer.
pub fn walk(from: Point, to: Point, step: F64, visit: fn(Point)) {
  count = rounded((distance(from, to) / step).ceil())
  for done in 1..=count {
    visit(Point.nearest(from.vector().mix(to.vector(), F64(done) / F64(count))))
  }
}

// Includes its edges.
pub data Rect { left: Int, top: Int, right: Int, bottom: Int }

pub fn Rect.width(self) -> Int { @right - @left }
pub fn Rect.height(self) -> Int { @bottom - @top }

pub fn Rect.center(self) -> Point { Point { x: (@left + @right) / 2, y: (@top + @bottom) / 2 } }

pub spec fn Rect.has(self, p: Point) -> Bool { @left <= p.x <= @right and @top <= p.y <= @bottom }

pub fn Rect.encloses(self, inner: Rect) -> Bool {
  @left <= inner.left and inner.right <= @right and @top <= inner.top and inner.bottom <= @bottom
}

// The smallest box around both.
pub fn Rect.joined(self, other: Rect) -> Rect {
  Rect {
    left: min(@left, other.left),
    top: min(@top, other.top),
    right: max(@right, other.right),
    bottom: max(@bottom, other.bottom),
  }
}

// The smallest box around one point or more.
pub fn bounds(points: [Point]) -> Rect {
  var box = Rect { left: points[0].x, top: points[0].y, right: points[0].x, bottom: points[0].y }
  for p in points {
    box = box.joined(Rect { left: p.x, top: p.y, right: p.x, bottom: p.y })
  }

  box
}

// The longer side of the smallest box around one point or more.
pub fn extent(points: [Point]) -> Int {
  box = bounds(points)
  max(box.width(), box.height())
}

// Rounds a length that was worked out from others on the page.
pub fn rounded(length: F64) -> Int { length.round().to_int() else panic("a length is finite") }
