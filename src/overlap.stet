// Finds where each side of a drawing lies along the sides that came before it.
import vectors { Vec2 }
import ./exact { Side }
import ./geometry { mm }
import ./grid { Grid }
import ./page { Page }

// Sides that are no farther apart than this differ only by rounding.
pub const rounding = 0.2 * F64(mm)

// A length that's this small comes from the arithmetic, and not from the drawing.
pub const sliver = 1e-6

// One end of an overlap. It's `along` from the start of the side, and the earlier side is `gap`
// away. `at` is the point of the drawing at which to cut the side there.
pub data End { at: Vec2<F64>, along: F64, gap: F64 }

pub data Overlap { first: End, last: End, is_crossing: Bool }

// The parts of the sides so far that overlapped nothing. Comparing only with these keeps a row of
// lines, each within rounding of the next, from passing for one.
//
// Two sides that overlap have an end of one near the other, so `ends` saves looking at all those
// that a long side only crosses.
//
// A short part between overlaps may be left out with them. So the parts since the last overlap or
// lift are `held` back until their `run` is long enough to be sure of.
pub type Tracing {
  given: Set<Identity> = Set(),
  sides: List<Side> = [],
  paths: Grid,
  ends: Grid,
  held: List<Side> = [],
  run: F64 = 0.0,
  pen: Vec2<F64> = Vec2.zero(),
}

// A piece of a line is dropped if it's no longer than rounding, and each cut may move that far.
const sure_run = 3 * rounding

pub fn Tracing.new(page: Page) -> Tracing {
  Tracing { paths: Grid(page, 2 * mm), ends: Grid(page, 2 * mm) }
}

// Traces a side, and returns the overlaps that cover the parts of it that were traced already. Each
// starts and ends farther along than the last.
pub fn Tracing.add(edit self, side: Side) -> List<Overlap> {
  if (side.from - replace(edit @pen, side.to)).length() > rounding { @end_run() }
  ruler = Ruler(side)

  // A shaky line overlaps itself, so little of it may be there to find when it's given again.
  found: List<Overlap> = if @given.add(identity(side)) { @overlaps(ruler) } else { [ruler.whole()] }
  overlaps = in_order(found)
  var reached = 0.0
  for overlap in overlaps {
    @keep(ruler, reached, overlap.first.along)
    @end_run()
    reached = overlap.last.along
  }

  @keep(ruler, reached, ruler.length)
  overlaps
}

// The overlaps that cover the parts of a side that lie along any of the others.
pub fn along(side: Side, others: [Side]) -> List<Overlap> {
  if side.from == side.to { return [] }
  ruler = Ruler(side)
  in_order(others.filter_map(other => ruler.overlap(other)))
}

// Keeps those that start and end farther along than the last.
fn in_order(take found: List<Overlap>) -> List<Overlap> {
  var kept = found, reached = 0.0
  kept.sort_with((a, b) => (a.first.along, -a.last.along) < (b.first.along, -b.last.along))
  kept.retain(overlap => {
    is_farther = overlap.last.along > reached
    if is_farther { reached = overlap.last.along }
    is_farther
  })

  kept
}

// The same for two sides with exactly the same ends, in either order.
fn identity(side: Side) -> Identity {
  from = (side.from.x.bits(), side.from.y.bits())
  to = (side.to.x.bits(), side.to.y.bits())
  if from < to { (from, to) } else { (to, from) }
}

type Identity = ((u64, u64), (u64, u64))

fn Tracing.overlaps(self, ruler: Ruler) -> List<Overlap> {
  var found = List<Overlap>()
  for end in [ruler.side.from, ruler.side.to] {
    for id in @paths.at(end) {
      if ruler.overlap(@sides[id]) is some(overlap) { found.push(overlap) }
    }
  }

  @ends.visit_along(ruler.side, rounding, id => {
    if ruler.overlap(@sides[id]) is some(overlap) { found.push(overlap) }
  })

  found
}

fn Tracing.keep(edit self, ruler: Ruler, start: F64, end: F64) {
  if end - start <= sliver { return }
  @held.push(Side { from: ruler.point(start), to: ruler.point(end) })
  @run += end - start
  if @run <= sure_run { return }
  while @held.pop() is some(part) {
    @paths.add(@sides.size, part, rounding)
    for point in [part.from, part.to] {
      @ends.add(@sides.size, Side { from: point, to: point }, 0.0)
    }

    @sides.push(part)
  }
}

fn Tracing.end_run(edit self) {
  @held.clear()
  @run = 0.0
}

// Measures points along a side, and across it. The side has to have a length.
data Ruler { side: Side, length: F64, direction: Vec2<F64> }

fn Ruler.new(side: Side) -> Ruler {
  length = (side.to - side.from).length()
  Ruler { side, length, direction: (side.to - side.from) / length }
}

fn Ruler.point(self, along: F64) -> Vec2<F64> {
  if along == @length { @side.to } else { @side.from + @direction * along }
}

fn Ruler.whole(self) -> Overlap {
  Overlap {
    first: End { at: @side.from, along: 0.0, gap: 0.0 },
    last: End { at: @side.to, along: @length, gap: 0.0 },
    is_crossing: false,
  }
}

data Reading { at: Vec2<F64>, along: F64, across: F64 }

fn Ruler.read(self, at: Vec2<F64>) -> Reading {
  Reading {
    at,
    along: (at - @side.from).dot(@direction),
    across: (at - @side.from).cross(@direction),
  }
}

// The part of this side that has `other` beside it, if they're within rounding all along it.
inline fn Ruler.overlap(self, other: Side) -> Overlap? {
  (a, b) = (@read(other.from), @read(other.to))

  // Most are wholly off to one side.
  if a.across > 2 * rounding and b.across > 2 * rounding { return none }
  if a.across < -2 * rounding and b.across < -2 * rounding { return none }

  // Sides that are tiny can be within rounding at any angle.
  if 2 * (b.across - a.across).abs() > (b.along - a.along).abs() { return none }
  (near, far) = if a.along <= b.along { (a, b) } else { (b, a) }
  (start, end) = (max(near.along, 0.0), min(far.along, @length))
  if end - start <= sliver { return none }

  slope = (far.across - near.across) / (far.along - near.along)
  before = near.across + slope * (start - near.along)
  after = near.across + slope * (end - near.along)
  if max(before.abs(), after.abs()) > rounding { return none }
  Overlap {
    first: @end(start, before.abs(), near.at),
    last: @end(end, after.abs(), far.at),
    is_crossing: before * after < 0,
  }
}

// The side is cut at its own end if that's within rounding, and otherwise at the other side's.
fn Ruler.end(self, along: F64, gap: F64, others: Vec2<F64>) -> End {
  (own, away) = if 2 * along <= @length { (@side.from, along) } else { (@side.to, @length - along) }
  End { at: if away <= rounding { own } else { others }, along, gap }
}
