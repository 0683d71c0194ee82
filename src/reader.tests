// Reads a finished page back from its SVG text, for the tests.
import ./geometry { Point, Rect, distance, distance_to_side }

// `reach` is how far the dot's ink goes from its center, with any ring or star.
pub data Dot { at: Point, reach: F64, has_ring: Bool, is_star: Bool }

pub data Word { text: Text, baseline: Point }

// The box that a word fills, at the widths of DejaVu Sans, which is the widest common font.
pub fn Word.box(self) -> Rect {
  half = @text.size * if @text[0].is_digit() { 14 } else { 21 }
  Point { x, y } = @baseline
  Rect { left: x - half, top: y - 31, right: x + half, bottom: y }
}

pub data Sheet {
  dots: List<Dot>,
  words: List<Word>,
  printed: List<(Point, Point)>,
  drawn: List<(Point, Point)>,
  instructions: List<Text>,
}

// The lines of the group with this id.
fn group(document: Str, id: Str) -> List<Text> {
  rest = document.cut_text("<g id='{id}'").1 else return []
  rest.cut_text("</g>").0.lines()[1..].map(line => line)
}

fn attribute(tag: Str, name: Str) -> Text {
  (tag.cut_text(" {name}='").1 else panic("no {name}")).cut('\'').0
}

fn content(tag: Str) -> Text { (tag.cut('>').1 else "").cut('<').0 }

fn number(text: Str) -> Int { text.to_int() else panic("not a number") }

fn position(tag: Str, x: Str, y: Str) -> Point {
  Point { x: number(attribute(tag, x)), y: number(attribute(tag, y)) }
}

fn points_of(tag: Str) -> List<Point> {
  attribute(tag, "points").words().map(pair => {
    (x, y) = pair.cut(',')
    Point { x: number(x), y: number(y else "") }
  })
}

fn dot_of(tag: Str) -> Dot {
  if not tag.starts_with("<polygon") {
    has_ring = tag.count("<circle") == 2
    rim = if has_ring { number(attribute(tag, "stroke-width")) } else { 0 }
    reach = F64(number(attribute(tag, "r"))) + F64(rim) / 2
    return Dot { at: position(tag, "cx", "cy"), reach, has_ring, is_star: false }
  }

  tips = points_of(tag)
  at = Point { x: tips[0].x, y: tips[0].y + 23 }
  reach = tips.map(tip => distance(tip, at)).max_by(far => far) else panic("a star has tips")
  Dot { at, reach, has_ring: false, is_star: true }
}

pub fn segments(line: [Point]) -> List<(Point, Point)> {
  List.filled_by(line.size, i => (line[max(i - 1, 0)], line[i]))
}

pub fn read_sheet(document: Str) -> Sheet {
  Sheet {
    dots: group(document, "dots").map(tag => dot_of(tag)),
    words: group(document, "labels")
      .map(tag => Word { text: content(tag), baseline: position(tag, "x", "y") }),
    printed: group(document, "printed").flat_map(tag => segments(points_of(tag))),
    drawn: group(document, "answer")
      .map(tag => (position(tag, "x1", "y1"), position(tag, "x2", "y2"))),
    instructions: group(document, "instructions")
      .filter(tag => tag.starts_with("<text"))
      .map(tag => content(tag)),
  }
}

pub fn is_near(point: Point, lines: [(Point, Point)], reach: F64) -> Bool {
  lines.any(((from, to)) => distance_to_side(point, from, to) <= reach)
}

pub fn corners(box: Rect) -> List<Point> {
  [box.left, box.right].flat_map(x => [box.top, box.bottom].map(y => Point { x, y }))
}

pub fn distance_to_box(point: Point, box: Rect) -> F64 {
  nearest = Point { x: point.x.clamp(box.left, box.right), y: point.y.clamp(box.top, box.bottom) }
  distance(point, nearest)
}

// How many units of blank lie between two boxes, across or down. It's 0 or less if they touch.
pub fn gap_between(a: Rect, b: Rect) -> Int {
  max(max(a.left - b.right, b.left - a.right), max(a.top - b.bottom, b.top - a.bottom))
}

// Whether a straight line comes within `reach` of any part of a box.
pub fn comes_near(box: Rect, from: Point, to: Point, reach: F64) -> Bool {
  gap = gap_between(box, geometry.bounds([from, to]))
  if F64(gap) > reach { return false }
  sides = corners(box).map(p => (to.x - from.x) * (p.y - from.y) - (to.y - from.y) * (p.x - from.x))
  crosses = gap <= 0 and sides.any(side => side <= 0) and sides.any(side => side >= 0)
  crosses
    or corners(box).any(corner => distance_to_side(corner, from, to) <= reach)
    or [from, to].any(end => distance_to_box(end, box) <= reach)
}

test "a line through the middle of a box is near it, and so is one that ends at its side" {
  box = Rect { left: 0, top: 0, right: 60, bottom: 30 }
  expect comes_near(box, Point { x: 30, y: -50 }, Point { x: 30, y: 80 }, 0)
  expect comes_near(box, Point { x: 20, y: 15 }, Point { x: 40, y: 15 }, 0)
  expect comes_near(box, Point { x: 30, y: -50 }, Point { x: 30, y: -2 }, 2.5)
  expect not comes_near(box, Point { x: 30, y: -50 }, Point { x: 30, y: -3 }, 2.5)
  expect comes_near(box, Point { x: -20, y: 17 }, Point { x: 17, y: -20 }, 2.5)
  expect not comes_near(box, Point { x: -20, y: 16 }, Point { x: 16, y: -20 }, 2.5)
}

// The points that are over 3 mm from every line of the key.
pub fn missed(points: [Point], key: Sheet) -> List<Point> {
  inked = key.printed + key.drawn
  points.filter(point => not is_near(point, inked, 30))
}

// What a parent would count on a key, with a ruler.
pub data Tally { lifts: Int, crowded_dots: Int, long_jumps: Int, grade: Text }

pub fn recount(key: Sheet) -> Tally {
  crowded_dots =
    key.dots.count(dot => key.dots.count(other => distance(dot.at, other.at) < 100) > 1)
  long_jumps = key.drawn.count(((from, to)) => distance(from, to) > 600)
  share = F64(crowded_dots + 2 * long_jumps) / F64(key.dots.size)
  Tally {
    lifts: key.dots[..key.dots.size - 1].count(dot => dot.is_star),
    crowded_dots,
    long_jumps,
    grade: if share < 0.25 { "easy" } else if share < 0.5 { "medium" } else { "hard" },
  }
}
