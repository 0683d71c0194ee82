// A finished puzzle: labeled dots, and the parts of the drawing that are printed already.
import ./board { min_gap }
import ./geometry { Point, Rect, are_apart, distance, distance_squared }
import ./ink { Ink }
import ./key { Key }
import ./labels { Spot, belongs, clears_mark, is_closer }
import ./page { Page }
import ./sequence { Sequence, Start }

pub type DotCount = Int where it >= 2, "has to be at least 2"

// Dots that are joined without lifting the pencil.
pub type Run = List<Point> where it.size >= 2

pub data Plan { runs: List<Run>, printed: List<List<Point>> }

pub fn Plan.key(self) -> Key {
  Key(@runs.map(run => run[..]) + @printed.map(line => line[..]))
}

// What the pencil does at a dot.
pub type Pencil = lands | passes | lifts

pub data Stop { at: Point, pencil: Pencil }
pub data Label { text: Text, box: Rect }

// `labels[i]` is the label of `stops[i]`.
pub type Puzzle {
  pub readonly page: Page,
  pub readonly sequence: Sequence,
  pub readonly start: Start?,
  pub readonly stops: List<Stop>,
  pub readonly labels: List<Label>,
  pub readonly printed: List<List<Point>>,
}
  claim @labels.size == @stops.size
  claim every i, label in @labels { label.text == @sequence.label(i, @start) }
  claim every label in @labels { @page.label_area().encloses(label.box) }
  claim every i, label in @labels { is_unmistakable(label.box, @stops, i) }
  claim every i, label in @labels { clears_mark(label.box, @stops[i].at) }
  claim are_spaced(@stops)
  claim is_well_marked(@stops)

// The pencil lands at the first dot and after each lift, and nowhere else. It lifts at the last.
// Since no dot has both marks, each is joined to another.
spec fn is_well_marked(stops: [Stop]) -> Bool {
  every i, stop in stops {
    (stop.pencil == :lands) == (i == 0 or stops[i - 1].pencil == :lifts)
      and (i < stops.size - 1 or stop.pencil == :lifts)
  }
}

spec fn are_spaced(stops: [Stop]) -> Bool {
  every i, stop in stops {
    every j in 0..i { are_apart(stop.at, stops[j].at, min_gap) }
  }
}

// Every point of the box is closer to dot `own` than to any other dot.
spec fn is_unmistakable(box: Rect, stops: [Stop], own: Int) -> Bool {
  0 <= own < stops.size and every j, other in stops {
    every p: Point {
      if j != own and box.has(p) { is_closer(p, stops[own].at, other.at) }
    }
  }
}

// No label overlaps another, or covers another label's dot.
pub proof fn labels_are_clear(puzzle: Puzzle, i: Size, j: Size, p: Point) {
  require i < puzzle.labels.size, j < puzzle.labels.size, i != j
  claim not (puzzle.labels[i].box.has(p) and puzzle.labels[j].box.has(p))
  claim not puzzle.labels[i].box.has(puzzle.stops[j].at)
}

// Every label is 8 mm inside the page, and above the instructions. The margins are written out, so
// that a slip in `label_area` or `encloses` breaks this.
pub proof fn labels_are_on_the_page(puzzle: Puzzle, i: Size, p: Point) {
  require i < puzzle.labels.size, puzzle.labels[i].box.has(p)
  claim 80 <= p.x <= puzzle.page.width - 80 and 80 <= p.y <= puzzle.page.height - 260
}

// No label's text touches the spot, the ring or the star of any dot, even its own.
pub proof fn labels_clear_every_mark(puzzle: Puzzle, i: Size, j: Size) {
  require i < puzzle.labels.size, j < puzzle.stops.size
  claim clears_mark(puzzle.labels[i].box, puzzle.stops[j].at)

  (box, own, other) = (puzzle.labels[i].box, puzzle.stops[i].at, puzzle.stops[j].at)
  prove every p: Point {
    if i != j and box.has(p) { are_apart(p, other, min_gap / 2) }
  } by {
    beyond_halfway(p, own, other)
  }
}

// A point that's closer to one dot is at least half of their gap from the other.
proof fn beyond_halfway(p: Point, own: Point, other: Point) {
  require are_apart(own, other, min_gap), is_closer(p, own, other)
  claim are_apart(p, other, min_gap / 2)

  (x, y) = (2 * p.x - own.x - other.x, 2 * p.y - own.y - other.y)
  prove x * x + y * y >= 0
}

// No label is used twice.
pub proof fn labels_differ(puzzle: Puzzle, i: Size, j: Size) {
  require i < j < puzzle.labels.size
  claim puzzle.labels[i].text != puzzle.labels[j].text
}

// Labels the plan's dots in order, or returns none if one has no room for its label. The plan has
// to keep them apart. `ink` is the whole drawing.
pub fn Puzzle.new(
  page: Page,
  ink: Ink,
  sequence: Sequence,
  plan: Plan,
  start: Start? = none,
) -> Puzzle? {
  claim if result is some(made) {
    made.page == page and made.sequence == sequence and made.start == start
  }

  claim if result is some(made) {
    made.stops == plan.runs.flat_map(run => stops_of(run)) and made.printed == plan.printed
  }

  stops = stops_along(plan.runs)
  if has_close_pair(stops) { panic("the plan keeps its dots apart") }
  pencil_lines = Ink(page, plan.runs.map(run => run))
  var placed = List<Label>()
  for own, stop in stops {
    // Each label is judged against all the dots, so a later one never spoils an earlier one.
    invariant every i, label in placed {
      label.text == sequence.label(i, start)
        and page.label_area().encloses(label.box)
        and is_unmistakable(label.box, stops, i)
        and clears_mark(label.box, stops[i].at)
    }

    text = sequence.label(own, start)
    box = best_box(labels.open_spots(page, ink, stop.at, text), stops, own, pencil_lines)
      else best_box(labels.spare_spots(page, ink, stop.at, text), stops, own, pencil_lines)
      else return none
    placed.push(Label { text, box })
  }

  Puzzle { page, sequence, start, stops, labels: placed, printed: plan.printed }
}

fn has_close_pair(stops: [Stop]) -> Bool {
  claim result == not are_spaced(stops)

  for i, stop in stops {
    for j in 0..i {
      if distance_squared(stop.at, stops[j].at) < min_gap * min_gap { return true }
    }
  }

  false
}

fn stops_along(runs: [Run]) -> List<Stop> {
  claim result == runs.flat_map(run => stops_of(run))
  claim is_well_marked(result)

  var stops = List<Stop>()
  for run in runs { stops.append(stops_of(run)) }

  stops
}

fn stops_of(run: Run) -> List<Stop> {
  claim result.size == run.size
  claim every i, stop in result {
    stop.at == run[i]
      and (stop.pencil == :lands) == (i == 0)
      and (stop.pencil == :lifts) == (i == run.size - 1)
  }

  List.filled_by(run.size, i => Stop {
    at: run[i],
    pencil: if i == 0 { :lands } else if i == run.size - 1 { :lifts } else { :passes },
  })
}

// The lines that a child draws by following the marks: from each dot to the next, except at a lift.
pub fn Puzzle.jumps(self) -> List<(Point, Point)> {
  // A line leads to each dot but those with a ring, from the dot before it.
  claim result == range_list(1, @stops.size)
    .filter(i => @stops[i].pencil != :lands)
    .map(i => (@stops[i - 1].at, @stops[i].at))

  var jumps = List<(Point, Point)>()
  for i in 1..@stops.size {
    if @stops[i - 1].pencil != :lifts { jumps.push((@stops[i - 1].at, @stops[i].at)) }
  }

  jumps
}

fn best_box(spots: [Spot], stops: [Stop], own: Size, pencil_lines: Ink) -> Rect? {
  require own < stops.size
  claim if result is some(box) {
    any spot in spots { spot.box == box }
  }

  claim if result is some(box) { is_unmistakable(box, stops, own) }

  usable = spots.filter(spot => is_usable(spot.box, stops, own))
  usable.min_by(spot => awkwardness(spot, stops, own, pencil_lines))?.box
}

fn is_usable(box: Rect, stops: [Stop], own: Size) -> Bool {
  require own < stops.size
  claim if result { is_unmistakable(box, stops, own) }

  for j, other in stops {
    if j != own and not belongs(box, stops[own].at, other.at) { return false }
  }

  true
}

// Ranks the spots that keep the rules. The best is one that the pencil won't cross, that's much
// nearer its own dot than any other, that's close to it, and that faces away from its lines.
fn awkwardness(spot: Spot, stops: [Stop], own: Size, pencil_lines: Ink) -> (Bool, Bool, Int, F64) {
  Stop { at, pencil } = stops[own]
  center = spot.box.center()
  rivals =
    stops.count(stop => stop.at != at and distance(center, stop.at) < 2 * distance(center, at))

  var facing = -1.0
  if pencil != :lands {
    facing = max(facing, geometry.cosine(at, center, stops[own - 1].at))
  }

  if pencil != :lifts {
    facing = max(facing, geometry.cosine(at, center, stops[own + 1].at))
  }

  (pencil_lines.touches(spot.box), rivals > 0, spot.gap, facing)
}
