// Judges whether a puzzle has lost some of its drawing's shape, from the lines of the key alone.
import vectors { Vec2 }
import ./exact { Side }
import ./geometry { Point, mm }
import ./ink { Ink }
import ./joining
import ./key { Key }
import ./outline
import ./page { Page, Picture }
import ./puzzle { Puzzle }
import ./tolerances { large_miss, small_miss }

// A side is searched in ever shorter parts, down to this length, which is a thousandth of a
// millimeter.
const finest = 0.01

// The drawing, as a key has to follow it.
pub type Original { lines: List<List<Point>>, corners: List<Point> }

pub fn Original.new(picture: Picture) -> Original {
  lines = joining.join(picture.lines)
  Original { lines, corners: lines.flat_map(line => outline.corner_points(line)) }
}

// Whether a corner is over 3 mm from every line of the key, or any other part is over 6 mm.
pub fn Original.is_lost_in(self, puzzle: Puzzle) -> Bool {
  drawn = puzzle.jumps().map(((from, to)) => [from, to].list())
  @is_missed_by(KeyLines(puzzle.page, drawn + puzzle.printed))
}

fn Original.is_missed_by(self, key: KeyLines) -> Bool {
  @corners.any(corner => not key.passes(corner.vector(), corner.vector(), small_miss))
    or @lines.any(line => sides(line).any(side => not key.follows(side.from, side.to)))
}

// A line of one point has one side, with no length.
fn sides(line: [Point]) -> List<Side> {
  List.filled_by(max(line.size - 1, 1), i => {
    Side { from: line[i].vector(), to: line[min(i + 1, line.size - 1)].vector() }
  })
}

// The lines of a key, drawn or printed.
type KeyLines { key: Key, ink: Ink }

fn KeyLines.new(page: Page, lines: [List<Point>]) -> KeyLines {
  KeyLines { key: Key(lines.map(line => line[..])), ink: Ink(page, lines) }
}

// Whether the key is surely within `reach` of both points, and of all that's between them. Most are
// right on its ink, which saves searching the thousands of sides in a tangle.
fn KeyLines.passes(self, a: Vec2<F64>, b: Vec2<F64>, reach: F64) -> Bool {
  ((b - a).length() <= reach - F64(mm) and @ink.is_at(Point.nearest(a))) or @key.passes(a, b, reach)
}

// Whether the key is within 6 mm of every point between these two.
fn KeyLines.follows(self, from: Vec2<F64>, to: Vec2<F64>) -> Bool {
  (middle, length) = (from.mix(to, 0.5), (to - from).length())

  // A long part seldom has one printed side along all of it, and finding none is slow in a tangle.
  if length <= large_miss {
    if @passes(from, to, large_miss) { return true }
    if not @passes(middle, middle, large_miss) { return false }
  }

  length <= finest or (@follows(from, middle) and @follows(middle, to))
}
