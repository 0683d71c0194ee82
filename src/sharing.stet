// Leaves out what a drawing has more than once. Otherwise the child would draw it twice.
import vectors { Vec2 }
import ./exact { Cut, Line, Place, side_of }
import ./geometry { Point, mm, rounded_line }
import ./overlap { End, Overlap, Tracing, rounding }
import ./page { Page, Picture, Sketch }

// Lines that are together for less than this, which a dot would hide, touch at a point.
pub const point_size = 1.0 * F64(mm)

// Lines that draw apart by more than this, for each unit along them, are leaving each other.
const parting = 0.01

// The pieces of a line take its place, as if the parent had written them there.
pub fn draw_once(sketch: Sketch) -> Picture {
  lines = without_repeats(sketch.rounded().lines).map(index => thinned(sketch.lines[index]))
  overlaps = steps(sketch.page, lines)
  var cuts = lines.map(_ => List<Cut>())
  for stretch in stretches(overlaps) {
    for part in shared_part(stretch).chunks_by(step => step.line) {
      cuts[part[0].line].push(cut_along(part[0], part[part.size - 1]))
    }
  }

  kept = List.filled_by(lines.size, index => unshared(lines[index], cuts[index]))
  Picture { page: sketch.page, lines: kept.join([]) }
}

// Given the overlaps of each side of a line, keeps those that are shared and not just a crossing or
// a touch.
pub fn shared_overlaps(line: [Vec2<F64>], overlaps: [List<Overlap>]) -> List<List<Overlap>> {
  var all = List<Step>(), offset = 0.0
  for side, found in overlaps {
    all.extend(found.map(overlap => Step(0, side, overlap, offset)))
    offset += side_of(line, side).length()
  }

  var kept = overlaps.map(_ => List<Overlap>())
  for stretch in stretches(all) {
    for step in shared_part(stretch) { kept[step.side].push(step.overlap) }
  }

  kept
}

// The indexes of all but the lines that only go over what others have drawn, as drawing programs
// often do for a shape's fill and its border. Lines with more points are taken first, so a shape is
// kept and its loose sides are dropped.
fn without_repeats(lines: [List<Point>]) -> List<Size> {
  indexes = List.filled_by(lines.size, index => Size(index))
  var seen = Set<(Point, Point)>(), kept = List<Size>()
  for index in indexes.sorted_by(each => -lines[each].size) {
    line = lines[index]
    seen_before = seen.size
    for at, point in line {
      seen.add((point, point))  // A lone point on another line is a repeat too.
      if at > 0 { seen.extend([(line[at - 1], point), (point, line[at - 1])]) }
    }

    if seen.size > seen_before { kept.push(index) }
  }

  kept.sorted()
}

// Of the points in a row that are printed as one, only the first and last matter.
fn thinned(line: [Vec2<F64>]) -> Line {
  var kept = List<Vec2<F64>>()
  for alike in line.chunks_by(point => Point.nearest(point)) {
    kept.extend([alike[0], alike[alike.size - 1]])
  }

  kept.dedup()
  kept
}

// The lines in the order that they keep what they share: the longest first, and then the earliest
// of those that are equally long apart from rounding.
fn by_priority(lines: [Line]) -> List<Size> {
  lengths = lines.map(line => exact.length(line))
  indexes = List.filled_by(lines.size, index => Size(index))
  var ranks = copy lengths, rank = F64.infinity()
  for index in indexes.sorted_by(each => -lengths[each]) {
    if lengths[index] < rank - rounding { rank = lengths[index] }
    ranks[index] = rank
  }

  indexes.sorted_by(each => -ranks[each])
}

// An overlap of the side that starts at point `side` of a line. `start` and `end` are measured
// along one path through all the lines, so that a curve that's given as many lines is judged whole.
data Step { line: Size, side: Size, overlap: Overlap, start: F64, end: F64 }

// The side starts `offset` along the path.
fn Step.new(line: Size, side: Size, overlap: Overlap, offset: F64) -> Step {
  Step {
    line,
    side,
    overlap,
    start: offset + overlap.first.along,
    end: offset + overlap.last.along,
  }
}

// Every overlap with a line that comes first, or with an earlier pass, in the order of the file.
fn steps(page: Page, lines: [Line]) -> List<Step> {
  var offsets: List<F64> = [0.0]
  for i in 1..lines.size {
    before = lines[i - 1]
    offsets.push(
      offsets[i - 1] + exact.length(before) + (lines[i][0] - before[before.size - 1]).length()
    )
  }

  var tracing = Tracing(page), found = List<Step>()
  for line in by_priority(lines) {
    var offset = offsets[line]
    for side in 0..lines[line].size - 1 {
      traced = side_of(lines[line], side)
      for overlap in tracing.add(traced) { found.push(Step(line, side, overlap, offset)) }

      offset += traced.length()
    }
  }

  found.sort_by(step => step.line)
  found
}

// Groups the steps that follow each other, with no more than rounding between them.
fn stretches(all: [Step]) -> List<[Step]> {
  var found = List<[Step]>(), first = 0
  for i in 1..=all.size {
    if i < all.size and all[i].start - all[i - 1].end <= rounding { continue }
    found.push(all[first..i])
    first = i
  }

  found
}

// Curves that cross or touch are within rounding for a few millimeters too. But they spend most of
// that closing in and drawing apart, and only what lies between those can be shared.
fn shared_part(stretch: [Step]) -> [Step] {
  (head, tail) = (stretch[0], stretch[stretch.size - 1])
  first = closing_steps(stretch.map(step => {
    Approach {
      from: step.overlap.first.gap,
      to: step.least_gap(step.overlap.last),
      gone: step.end - head.start,
    }
  }))

  last = stretch.size - closing_steps(stretch.reversed().map(step => {
    Approach {
      from: step.overlap.last.gap,
      to: step.least_gap(step.overlap.first),
      gone: tail.end - step.start,
    }
  }))

  if first >= last { return [] }
  part = stretch[first..last]
  is_most = 2 * (stretch[last - 1].end - stretch[first].start) > tail.end - head.start
  is_point =
    part.all(step => (step.overlap.last.at - part[0].overlap.first.at).length() < point_size)
  if is_most and not is_point { part } else { [] }
}

// A step as it's seen from one end of its stretch: the gaps that it goes `from` and `to`, and how
// far the stretch has `gone` by then.
data Approach { from: F64, to: F64, gone: F64 }

// How many steps the lines take to close in, which they do until the gap stops falling faster than
// `parting`. Lines that come together gradually start with a gap that's near the limit.
fn closing_steps(inward: [Approach]) -> Size {
  if inward[0].from <= rounding / 4 { return 0 }
  var count = 0, least = inward[0].from
  for i, step in inward {
    gap = if inward.get(i + 1) is some(next) { min(step.to, next.from) } else { step.to }
    if gap + parting * step.gone < least {
      count = i + 1
      least = gap + parting * step.gone
    }
  }

  count
}

// The gap at this end of the step, or 0 if the lines cross on the way there.
fn Step.least_gap(self, end: End) -> F64 {
  if @overlap.is_crossing { 0.0 } else { end.gap }
}

// From the start of one step to the end of another, on the same line.
fn cut_along(first: Step, last: Step) -> Cut {
  Cut {
    start: Place { side: first.side, at: first.overlap.first.at },
    end: Place { side: last.side, at: last.overlap.last.at },
  }
}

// What's left of a line between its cuts, as it's printed.
fn unshared(line: Line, cuts: [Cut]) -> List<List<Point>> {
  if cuts.is_empty() { return [rounded_line(line)] }
  exact.pieces(line, cuts)
    .filter(piece => exact.length(piece) > rounding)
    .map(piece => rounded_line(piece))
}
