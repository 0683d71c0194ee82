// Shares a fixed number of dots among a drawing's lines.
import ./board { Board }
import ./evenness
import ./geometry { Point }
import ./growing { Growing }
import ./key { Key }
import ./printing
import ./puzzle { DotCount, Plan }
import ./route
import ./thread { Thread }
import ./track { Track }

// A new line counts for as much as a bend that's this many times smaller than the line.
const line_discount = 25.0

// Halving puts each dot where it does the most good. But it leaves jumps of up to 12 mm that have
// no room for another, so straight sides hold more if the dots are spread along them evenly.
pub type Way = halving | spreading

// Where the dots are. The outlines that are `passed_over` have none so far, and the `ruled_out`
// may have none. Both are printed.
pub type Layout {
  board: Board,
  threads: List<Thread> = [],
  passed_over: List<Frozen<Track>> = [],
  ruled_out: List<Frozen<Track>> = [],
}

// Places every dot, with none on the `spoiled` lines, or returns none.
pub fn Layout.new(
  way: Way,
  tracks: [Frozen<Track>],
  spoiled: Set<Size>,
  blank: Board,
  count: DotCount,
) -> Layout? {
  var layout = Layout { board: blank }, lines = List<Frozen<Track>>()
  for line in tracks {
    if spoiled.has(line.outline.source) { layout.ruled_out.push(line) } else { lines.push(line) }
  }

  fits = match way {
    :halving => layout.halve(lines, count)
    :spreading => layout.spread(lines, count)
  }

  if fits { layout } else { none }
}

// The longer lines get their shape first. It's better to print a line than to spoil them all.
// Returns false if the dots don't fit.
fn Layout.halve(edit self, lines: [Frozen<Track>], count: DotCount) -> Bool {
  var growing = List<Growing>()
  for line in lines {
    @refine(edit growing, count, F64(line.extent) / line_discount)
    is_affordable = growing.is_empty() or line.dots_needed <= count - @board.count()
    _ = @start_or_pass_over(line, edit growing, is_affordable)
  }

  @fill(growing, count)
}

// Puts a dot on each corner of the lines that have straight sides. The other lines take all that
// they have room for, and the rest are spread along those sides. Returns false if they don't fit.
fn Layout.spread(edit self, lines: [Frozen<Track>], count: DotCount) -> Bool {
  var straight = List<Thread>(), others = List<Frozen<Track>>()
  for line in lines {
    if Thread.on_corners(line, edit @board) is some(cornered) {
      straight.push(cornered)
    } else {
      others.push(line)
    }
  }

  if straight.is_empty() { return false }
  var growing = List<Growing>()
  for line in others { _ = @start_or_pass_over(line, edit growing) }
  if @board.count() > count { return false }
  @refine(edit growing, count, 0.0)
  for line in take growing { @threads.push(line.finish()) }
  for edit placed in @threads { placed.settle(edit @board) }
  sides = straight.flat_map(placed => placed.spans.map(span => placed.jump(span)))
  for parts in evenness.divisions(sides, count - @board.count()) {
    if @add_divided(straight, parts) { return true }
  }

  false
}

// Gives a line its first two dots, if it's wanted and they fit. Returns whether it got them.
fn Layout.start_or_pass_over(
  edit self,
  line: Frozen<Track>,
  edit growing: List<Growing>,
  is_wanted: Bool = true,
) -> Bool {
  if is_wanted and Growing.start(line, edit @board) is some(started) {
    growing.push(started)
    return true
  }

  @passed_over.push(line)
  false
}

// Adds threads whose dots are on the board already, with each span cut into this many parts.
// Returns false, and changes nothing, if the new dots don't fit.
fn Layout.add_divided(edit self, straight: [Thread], parts: [Int]) -> Bool {
  var board = @board, divided = List<Thread>(), first = 0
  for cornered in straight {
    last = first + cornered.spans.size
    divided.push(cornered.divided(parts[first..last], edit board) else return false)
    first = last
  }

  @board = board
  @threads.append(divided)
  true
}

// Places the dots that are left, and evens them all out. Returns false if they don't fit.
fn Layout.fill(edit self, take started: List<Growing>, count: DotCount) -> Bool {
  var growing = started
  @refine(edit growing, count, 0.0)

  // If those lines are full, the others get dots after all. The few that are left may be too few
  // for a line, so it takes all that it needs, and then the least useful dots of any line go.
  for line in replace(edit @passed_over, []) {
    so_far = @board.count()
    if @start_or_pass_over(line, edit growing, so_far < count) {
      @refine(edit growing, max(count, so_far + line.dots_needed), 0.0)
    }
  }

  for line in take growing { @threads.push(line.finish()) }
  @thin_out(count)
  if @board.count() != count { return false }
  for edit placed in @threads { placed.settle(edit @board) }
  true
}

// Prints the spans that lose a corner in this key or are too cramped to draw, and finds new places
// for the dots that this frees. Returns false if they don't fit.
pub fn Layout.mend(edit self, key: Key, count: DotCount) -> Bool {
  for placed in replace(edit @threads, []) {
    line = copy placed.track
    if printing.mend(placed, key, edit @board) is some(kept) {
      @threads.push(kept)
    } else {
      @ruled_out.push(line)
    }
  }

  if @board.count() == count { return true }
  var growing = List<Growing>()
  for placed in replace(edit @threads, []) { growing.push(Growing(placed, @board)) }
  @fill(growing, count)
}

pub fn Layout.plan(self, details: [List<Point>]) -> Plan {
  var plan = Plan { runs: [], printed: details }
  for line in @passed_over { plan.printed.push(line.outline.points) }
  for line in @ruled_out { plan.printed.push(line.outline.points) }
  for placed in @threads { printing.add_to_plan(placed, edit plan, @board) }
  plan.runs = route.arrange(plan.runs)

  plan
}

pub fn Layout.lines_that_lose_corners(self, key: Key) -> List<Size> {
  @lines_where(placed => printing.loses_corner(placed, key))
}

pub fn Layout.lines_that_stray_far(self) -> List<Size> {
  @lines_where(placed => printing.strays_far(placed, @board))
}

// The `source` of each thread that passes the test.
fn Layout.lines_where(self, passes: fn(Thread) -> Bool) -> List<Size> {
  @threads.filter_map(placed => if passes(placed) { placed.track.outline.source } else { none })
}

pub fn Layout.is_too_cramped(self) -> Bool {
  @threads.any(placed => not printing.too_cramped_to_draw(placed, @board).is_empty())
}

// Adds dots, best first, until there are `count` or none would gain `least_gain`.
fn Layout.refine(edit self, edit growing: List<Growing>, count: DotCount, least_gain: F64) {
  while @board.count() < count {
    best = growing.find_max_by(candidate => candidate.best_gain() else -1.0) else return
    gain = growing[best].best_gain() else return
    if gain < least_gain { return }
    _ = growing[best].add_dot(edit @board)
  }
}

// Takes dots away, least useful first, until there are `count` or none can be spared.
fn Layout.thin_out(edit self, count: DotCount) {
  while @board.count() > count {
    best = @threads.find_min_by(candidate => candidate.least_gain() else F64.infinity()) else return
    if not @threads[best].drop_dot(edit @board) { return }
  }
}
