// Makes a puzzle from a picture, by sharing a fixed number of dots among its lines.
import ./board { Board, min_gap }
import ./geometry { Point, distance_squared }
import ./ink { Ink }
import ./joining
import ./layout { Layout, Way }
import ./loss { Shape }
import ./outline { Parts }
import ./page { Page, Picture }
import ./puzzle { DotCount, Plan, Puzzle }
import ./sequence { Sequence, Start }
import ./track { Track }

// Asking for `placed` dots will work, unless it's 0.
pub data NoRoom { placed: Int }

// A `start` changes only the labels, so it's refused if they're too long for the usual dots.
pub fn make(picture: Picture, sequence: Sequence, count: DotCount, start: Start? = none) -> Puzzle {
  claim if succeeds {
    result.stops.size == count and result.sequence == sequence and result.start == start
  }

  job = Job(picture, sequence)
  job.puzzle(count, start) else fail NoRoom { placed: job.count_to_offer(count, start) }
}

// Whether this many dots fit with no start.
pub fn fits(picture: Picture, sequence: Sequence, count: DotCount) -> Bool {
  Job(picture, sequence).choose(count) is not none
}

// Some of the drawing's shape is lost. It isn't with `better` dots, if such a count was found.
pub data Warning { better: DotCount? }

// The warning for a puzzle that was made from this picture, if it needs one.
pub fn warning(picture: Picture, made: Puzzle) -> Warning? {
  claim (result is not none) == Shape(picture).is_lost_in(made)

  shape = Shape(picture)
  if not shape.is_lost_in(made) { return none }
  Warning {
    better: Job(picture, made.sequence).count_to_suggest(shape, made.stops.size, made.start),
  }
}

// A puzzle from any start has the dots, the marks and the printed lines of the one with no start,
// which isn't refused.
pub proof fn a_start_keeps_the_puzzle(
  picture: Picture,
  sequence: Sequence,
  count: DotCount,
  start: Start,
) {
  claim if make(picture, sequence, count, start) returns made {
    (if make(picture, sequence, count) fails NoRoom { .. } { false })
      and (if make(picture, sequence, count) returns usual {
        made.page == usual.page and made.stops == usual.stops and made.printed == usual.printed
      })
  }
}

// The count that a refusal offers is a smaller one, and asking for it isn't refused. The inner `if`
// says that without also claiming that the second call can't panic.
pub proof fn the_offer_is_accepted(
  picture: Picture,
  sequence: Sequence,
  count: DotCount,
  start: Start?,
) {
  claim if make(picture, sequence, count, start) fails NoRoom { placed } and placed != 0 {
    2 <= placed < count and if make(picture, sequence, placed, start) fails NoRoom { .. } { false }
  }
}

// A count that a warning suggests is a larger one, and it's neither refused nor warned of. One dot
// fewer is one or the other.
pub proof fn the_suggestion_helps(
  picture: Picture,
  sequence: Sequence,
  count: DotCount,
  start: Start?,
) {
  claim if make(picture, sequence, count, start) returns made
      and warning(picture, made) returns some(Warning { better: some(better) }) {
    better > count
      and (if make(picture, sequence, better, start) fails NoRoom { .. } { false })
      and (if make(picture, sequence, better, start) returns more
          and warning(picture, more) returns some(_) {
            false
          })
      and (if make(picture, sequence, better - 1, start) returns fewer
          and warning(picture, fewer) returns none {
            false
          })
  }
}

// What stays the same, whichever count is tried. It has no start, so no plan can depend on one.
type Job {
  page: Page,
  ink: Ink,
  sequence: Sequence,
  tracks: List<Frozen<Track>>,
  details: List<List<Point>>,
  lengths: List<F64>,
}

fn Job.new(picture: Picture, sequence: Sequence) -> Job {
  Parts { outlines, details, lengths } = outline.study(joining.join(picture.lines))
  (page, ink) = (picture.page, Ink(picture.page, picture.lines))
  tracks = outlines.map(line => track.of(line, page, ink, sequence.label(0)))
  Job { page, ink, sequence, tracks, details, lengths }
}

// Returns none if it can't place every dot and its label.
fn Job.puzzle(self, count: DotCount, start: Start?) -> Puzzle? {
  claim if start is none { (result is none) == (@choose(count) is none) }
  claim if result is some(made) {
    made.stops.size == count and made.sequence == @sequence and made.start == start
  }

  made = Puzzle(@page, @ink, @sequence, try @choose(count), start) else {
    if start is none { panic("every dot was given room for its usual label") }
    return none
  }

  if made.stops.size != count { panic("the plan has every dot that was placed") }
  made
}

type Outcome = refused | lost | kept

fn Job.outcome(self, shape: Shape, count: DotCount, start: Start?) -> Outcome {
  made = @puzzle(count, start) else return :refused
  if shape.is_lost_in(made) { :lost } else { :kept }
}

// A count above `lossy` that keeps the shape, where one fewer doesn't.
fn Job.count_to_suggest(self, shape: Shape, lossy: DotCount, start: Start?) -> DotCount? {
  claim if result is some(better) {
    better > lossy
      and @outcome(shape, better, start) == :kept
      and (better - 1 == lossy or @outcome(shape, better - 1, start) != :kept)
  }

  var low = lossy, high = try @any_that_keeps(shape, lossy, start)

  // The first that's found is often the least, so the count below it is tried before halving.
  var count = high - 1
  while high - low > 1 {
    // The search closes in between a count that keeps the shape and one that doesn't.
    invariant lossy <= low <= count < high
    invariant @outcome(shape, high, start) == :kept
    invariant low == lossy or @outcome(shape, low, start) != :kept

    if @outcome(shape, count, start) == :kept { high = count } else { low = count }
    count = low + (high - low) / 2
  }

  high
}

// Tries a dot for each corner, and then half as many again each time, until they don't fit. The
// last hope is the most that can keep every corner. Trying each count would take far longer.
fn Job.any_that_keeps(self, shape: Shape, lossy: DotCount, start: Start?) -> DotCount? {
  claim if result is some(count) { count > lossy and @outcome(shape, count, start) == :kept }

  longest = try @longest_line(try @blank_board(lossy))
  var count = max(lossy + 1, corner_count(@tracks, longest))
  loop {
    match @outcome(shape, count, start) {
      :kept => return count
      :lost => count += count / 2
      :refused => break
    }
  }

  for most in reverse lossy + 1..@most_with_room(Int.max_value()) + 1 {
    if @try_count(most) is none { continue }
    match @outcome(shape, most, start) {
      :kept => return most
      :lost => break
      :refused => {}
    }
  }

  none
}

// Returns none if it can't place every dot.
fn Job.choose(self, count: DotCount) -> Plan? {
  usual = try @try_count(count, may_simplify: true)

  // If enough dots don't fit, a refusal has to offer too few, and those must still keep the
  // corners. It offers a count that can keep them where one more can't.
  if usual.enough is some(enough)
      and @try_way(:halving, count + 1) is none
      and @try_way(:halving, enough) is none
      and @try_count(count) is some(faithful) {
    return faithful.plan
  }

  usual.plan
}

// A count that fits with no corner lost, or 0 for none. Printing takes room away unevenly, as a
// line may be printed at one count and keep its dots at the next. So this tries each count in turn.
fn Job.count_to_offer(self, too_many: DotCount, start: Start?) -> Int {
  claim result == 0 or 2 <= result < too_many
  claim result == 0 or @puzzle(result, start) is not none

  // It passes over no larger count that would do, up to the most that have room.
  claim every count in max(result + 1, 2)..@most_with_room(too_many) + 1 {
    not @can_offer(count, start)
  }

  most = @most_with_room(too_many)
  for count in reverse 2..most + 1 {
    if not @can_offer(count, start) { continue }

    // If this is too few and enough do fit, `choose` would simplify it.
    enough = @try_count(count, may_simplify: true)?.enough else return count
    return if count < enough < too_many and @can_offer(enough, start) { enough } else { count }
  }

  0
}

// Whether this many dots can keep every corner, and would be accepted.
fn Job.can_offer(self, count: DotCount, start: Start?) -> Bool {
  @try_count(count) is not none and @puzzle(count, start) is not none
}

// Fewer dots have shorter labels and are shared differently, so how far a failed try got says
// little. This searches for a count that has room, before anything is printed for its corners,
// where one more doesn't. It returns 0 for none.
fn Job.most_with_room(self, too_many: DotCount) -> Int {
  claim result == 0 or (2 <= result < too_many and @has_room(result))
  claim max(result + 1, 2) == too_many or not @has_room(max(result + 1, 2))

  var low = 1, high: Int = too_many
  while high - low > 1 {
    // The search closes in between a count that has room and one that doesn't.
    invariant low == 1 or @has_room(low)
    invariant high == too_many or not @has_room(high)

    count = low + min(low, (high - low) / 2)  // It doubles first, as small counts are quick.
    if @has_room(count) { low = count } else { high = count }

    // A few counts may have no room where many more do, so it looks beyond them before it stops.
    beyond = min(low + low / 2 + 2, too_many - 1)
    if high - low == 1 and beyond > high and @has_room(beyond) {
      low = beyond
      high = too_many
    }
  }

  if low == 1 { 0 } else { low }
}

fn Job.has_room(self, count: DotCount) -> Bool {
  @blank_board(count) is some(blank)
    and Way.all.any(way => Layout(way, @tracks, Set(), blank, count) is not none)
}

fn Job.blank_board(self, count: DotCount) -> Board? {
  // Each dot has a square of half the least gap to itself, so more than this are hopeless.
  if count > 4 * @page.width * @page.height / (min_gap * min_gap) { return none }
  Board(@page, @ink, @sequence.label(count - 1))
}

// A plan loses corners only if it has too few dots, and then `enough` says how many it would take.
data Choice { plan: Plan, enough: DotCount? = none }

// Places every dot and prints what would lose a corner or a bend, or returns none. With
// `may_simplify`, the longest line is left to lose corners if it has more of them than there are
// dots.
fn Job.try_count(self, count: DotCount, may_simplify: Bool = false) -> Choice? {
  @try_way(:halving, count, may_simplify) else @try_way(:spreading, count)
}

fn Job.try_way(self, way: Way, count: DotCount, may_simplify: Bool = false) -> Choice? {
  blank = try @blank_board(count)
  longest = try @longest_line(blank)
  corners = corner_count(@tracks, longest)
  if way == :spreading and count < corners { return none }
  var spoiled = Set<Size>()
  var layout = try Layout(way, @tracks, spoiled, blank, count)

  // Printing one part moves dots, which can cost another a corner. Each round prints more.
  loop {
    plan = layout.plan(@details)
    key = plan.key()
    losing = layout.lines_that_lose_corners(key)
    others = (losing + layout.lines_that_lose_bends()).filter(line => line != longest)
    if not others.is_empty() {
      // Those lines are printed whole, and the dots are shared again without them.
      spoiled.extend(others)
      layout = try Layout(way, @tracks, spoiled, blank, count)
      continue
    }

    if losing.is_empty() and not layout.can_keep_bend() { return Choice { plan } }
    if may_simplify and count < corners { return Choice { plan, enough: corners } }
    if not layout.keep_shape(key, count) { return none }
  }
}

// How many dots it takes to have one at each corner of a line. Counting a wobble would let the line
// lose real corners, and corners that are too close for a dot each count once.
fn corner_count(tracks: [Frozen<Track>], source: Size) -> Size {
  corners = tracks
    .filter(piece => piece.outline.source == source)
    .flat_map(piece => piece.outline.firm_corners())
  var counted = List<Point>()
  for corner in corners.sorted_by(each => -each.turn) {
    if counted.all(other => distance_squared(other, corner.at) >= min_gap * min_gap) {
      counted.push(corner.at)
    }
  }

  counted.size
}

// The `source` of the longest line that has room for a dot.
fn Job.longest_line(self, blank: Board) -> Size? {
  @tracks.max_by(piece => {
    has_room = piece.open.any(at => blank.has_room(piece.outline.points[at]))
    if has_room { @lengths[piece.outline.source] } else { 0.0 }
  })?.outline.source
}
