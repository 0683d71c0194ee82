// Tries a count of dots on a picture: lays them out, prints what they would lose, and labels them.
import ./board { Board, min_gap }
import ./geometry { Point, distance_squared }
import ./ink { Ink }
import ./joining
import ./layout { Layout, Way }
import ./outline { Parts }
import ./page { Page, Picture }
import ./puzzle { DotCount, Plan, Puzzle }
import ./sequence { Sequence, Start }
import ./track { Track }

// What stays the same, whichever count is tried. It has no start, so no plan can depend on one.
pub type Job {
  page: Page,
  ink: Ink,
  pub readonly sequence: Sequence,
  tracks: List<Frozen<Track>>,
  details: List<List<Point>>,
  lengths: List<F64>,
}

pub fn Job.new(picture: Picture, sequence: Sequence) -> Job {
  Parts { outlines, details, lengths } = outline.study(joining.join(picture.lines))
  (page, ink) = (picture.page, Ink(picture.page, picture.lines))
  tracks = outlines.map(line => track.of(line, page, ink, sequence.label(0)))
  Job { page, ink, sequence, tracks, details, lengths }
}

// Returns none if it can't place every dot and its label.
pub fn Job.puzzle(self, count: DotCount, start: Start?) -> Puzzle? {
  claim if start is none { (result is none) == (@plan(count) is none) }
  claim if result is some(made) {
    made.stops.size == count and made.sequence == @sequence and made.start == start
  }

  made = Puzzle(@page, @ink, @sequence, try @plan(count), start) else {
    if start is none { panic("every dot was given room for its usual label") }
    return none
  }

  if made.stops.size != count { panic("the plan has every dot that was placed") }
  made
}

// Returns none if it can't place every dot. Spreading only rescues a count that halving refuses, so
// it has no say in a puzzle that halving can make. It never simplifies, as it needs a dot for each
// corner.
pub fn Job.plan(self, count: DotCount) -> Plan? {
  @plan_by_halving(count) else @attempt(:spreading, count)?.plan
}

fn Job.plan_by_halving(self, count: DotCount) -> Plan? {
  usual = try @attempt(:halving, count, may_simplify: true)

  // If enough dots don't fit, a refusal has to offer too few, and those must still keep the
  // corners. It offers a count that can keep them where one more can't.
  if usual.enough is some(enough)
      and @attempt(:halving, count + 1) is none
      and @attempt(:halving, enough) is none
      and @attempt(:halving, count) is some(faithful) {
    return faithful.plan
  }

  usual.plan
}

// Whether this many dots can be placed with no corner lost, if need be by printing.
pub fn Job.can_keep_corners(self, count: DotCount) -> Bool {
  Way.all.any(way => @attempt(way, count) is not none)
}

// If halving would simplify the longest line with this many dots, how many it takes not to.
pub fn Job.enough_if_simplified(self, count: DotCount) -> DotCount? {
  @attempt(:halving, count, may_simplify: true)?.enough
}

// How many dots the longest line's corners need. Which line that is depends on the room that the
// labels of this count take, and it's none if the count or the drawing is hopeless.
pub fn Job.dots_for_corners(self, count: DotCount) -> Size? {
  corner_count(@tracks, try @longest_line(try @blank_board(count)))
}

// Whether this many dots fit, before anything is printed for its corners.
pub fn Job.has_room(self, count: DotCount) -> Bool {
  @blank_board(count) is some(blank)
    and Way.all.any(way => Layout(way, @tracks, Set(), blank, count) is not none)
}

fn Job.blank_board(self, count: DotCount) -> Board? {
  // Each dot has a square of half the least gap to itself, so more than this are hopeless.
  if count > 4 * @page.width * @page.height / (min_gap * min_gap) { return none }
  Board(@page, @ink, @sequence.label(count - 1))
}

// A plan loses corners only if it has too few dots, and then `enough` says how many it would take.
data Attempt { plan: Plan, enough: DotCount? = none }

// Places every dot and prints what would lose a corner or a bend, or returns none. With
// `may_simplify`, the longest line is left to lose corners if it has more of them than there are
// dots.
fn Job.attempt(self, way: Way, count: DotCount, may_simplify: Bool = false) -> Attempt? {
  blank = try @blank_board(count)
  longest = try @longest_line(blank)
  corners = corner_count(@tracks, longest)
  if way == :spreading and count < corners { return none }
  var spoiled = Set<Size>()
  var layout = try Layout(way, @tracks, spoiled, blank, count)

  // Printing one part moves dots, which can cost another a corner. Each round prints more.
  loop {
    plan = layout.plan(@details)
    key = plan.key()
    losing = layout.lines_that_lose_corners(key)
    others = (losing + layout.lines_that_stray_far()).filter(line => line != longest)
    if not others.is_empty() {
      // Those lines are printed whole, and the dots are shared again without them.
      spoiled.extend(others)
      layout = try Layout(way, @tracks, spoiled, blank, count)
      continue
    }

    if losing.is_empty() and not layout.is_too_cramped() { return Attempt { plan } }
    if may_simplify and count < corners { return Attempt { plan, enough: corners } }
    if not layout.mend(key, count) { return none }
  }
}

// How many dots it takes to have one at each corner of a line. Counting a wobble would let the line
// lose real corners, and corners that are too close for a dot each count once.
fn corner_count(tracks: [Frozen<Track>], source: Size) -> Size {
  corners = tracks
    .filter(piece => piece.outline.source == source)
    .flat_map(piece => piece.outline.firm_corners())
  var counted = List<Point>()
  for corner in corners.sorted_by(each => -each.turn) {
    if counted.all(other => distance_squared(other, corner.at) >= min_gap * min_gap) {
      counted.push(corner.at)
    }
  }

  counted.size
}

// The `source` of the longest line that has room for a dot.
fn Job.longest_line(self, blank: Board) -> Size? {
  @tracks.max_by(piece => {
    has_room = piece.open.any(at => blank.has_room(piece.outline.points[at]))
    if has_room { @lengths[piece.outline.source] } else { 0.0 }
  })?.outline.source
}
