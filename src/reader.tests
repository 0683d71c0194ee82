// Reads a finished page back from its SVG text, for the tests.
import ./geometry { Point, distance, distance_to_segment }

pub data Dot { at: Point, has_ring: Bool, is_star: Bool }
pub data Word { text: Text, baseline: Point }

pub data Sheet {
  dots: List<Dot>,
  words: List<Word>,
  printed: List<(Point, Point)>,
  drawn: List<(Point, Point)>,
  instructions: List<Text>,
}

// The lines of the group with this id.
fn group(document: Str, id: Str) -> List<Text> {
  rest = document.cut_text("<g id='{id}'").1 else return []
  rest.cut_text("</g>").0.lines()[1..].map(line => line)
}

fn attribute(tag: Str, name: Str) -> Text {
  (tag.cut_text(" {name}='").1 else panic("no {name}")).cut('\'').0
}

fn content(tag: Str) -> Text { (tag.cut('>').1 else "").cut('<').0 }

fn number(text: Str) -> Int { text.to_int() else panic("not a number") }

fn position(tag: Str, x: Str, y: Str) -> Point {
  Point { x: number(attribute(tag, x)), y: number(attribute(tag, y)) }
}

fn points_of(tag: Str) -> List<Point> {
  attribute(tag, "points").words().map(pair => {
    (x, y) = pair.cut(',')
    Point { x: number(x), y: number(y else "") }
  })
}

fn dot_of(tag: Str) -> Dot {
  if not tag.starts_with("<polygon") {
    return Dot {
      at: position(tag, "cx", "cy"),
      has_ring: tag.count("<circle") == 2,
      is_star: false,
    }
  }

  tip = points_of(tag)[0]
  Dot { at: Point { x: tip.x, y: tip.y + 23 }, has_ring: false, is_star: true }
}

pub fn segments(line: [Point]) -> List<(Point, Point)> {
  List.filled_by(line.size, i => (line[max(i - 1, 0)], line[i]))
}

pub fn read_sheet(document: Str) -> Sheet {
  Sheet {
    dots: group(document, "dots").map(tag => dot_of(tag)),
    words: group(document, "labels")
      .map(tag => Word { text: content(tag), baseline: position(tag, "x", "y") }),
    printed: group(document, "printed").flat_map(tag => segments(points_of(tag))),
    drawn: group(document, "answer")
      .map(tag => (position(tag, "x1", "y1"), position(tag, "x2", "y2"))),
    instructions: group(document, "instructions")
      .filter(tag => tag.starts_with("<text"))
      .map(tag => content(tag)),
  }
}

pub fn is_near(point: Point, lines: [(Point, Point)], reach: F64) -> Bool {
  lines.any(((from, to)) => distance_to_segment(point, from, to) <= reach)
}

// The points that are over 3 mm from every line of the key.
pub fn missed(points: [Point], key: Sheet) -> List<Point> {
  inked = key.printed + key.drawn
  points.filter(point => not is_near(point, inked, 30))
}

// What a parent would count on a key, with a ruler.
pub data Tally { lifts: Int, crowded_dots: Int, long_jumps: Int, grade: Text }

pub fn recount(key: Sheet) -> Tally {
  crowded_dots =
    key.dots.count(dot => key.dots.count(other => distance(dot.at, other.at) < 100) > 1)
  long_jumps = key.drawn.count(((from, to)) => distance(from, to) > 600)
  share = F64(crowded_dots + 2 * long_jumps) / F64(key.dots.size)
  Tally {
    lifts: key.dots[..key.dots.size - 1].count(dot => dot.is_star),
    crowded_dots,
    long_jumps,
    grade: if share < 0.25 { "easy" } else if share < 0.5 { "medium" } else { "hard" },
  }
}
