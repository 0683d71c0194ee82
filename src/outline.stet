// Studies the lines of a picture: which are big enough for dots, and where their corners are.
import ./geometry { Point, distance, distance_squared, distance_to_side, mm }
import ./tolerances { straight }
import ./turning

// A line that fits in a square of this size is a detail, and is printed.
const detail_size = 15 * mm

// A wobble that's smaller than this comes from an unsteady hand, and makes no corner.
const wobble = 1.0 * F64(mm)

// A turn is measured between the points that lie this far before and after it.
const turn_reach = 3 * mm
const corner_degrees = 25.0

// This many sharp corners in a row, each this close to the last, are a detail too, such as teeth,
// fur or a curl. Dots would catch only some of them.
const fine_corners = 4
const fine_spacing = 8.0 * F64(mm)
const sharp_degrees = 50.0

// A line that may get dots. Its points are the places where they may go. `turns` has the degrees
// by which it turns at each point, and 0 along straight or gently curved parts. `source` is the
// index of the line that it's from, as fine stretches may cut one into several outlines.
//
// A bend that's drawn with many points has its turn at just one, so that it draws one dot.
// `is_firm` marks every point of the drawing that turns like a corner and isn't a wobble.
pub data Outline { source: Size, points: List<Point>, turns: List<F64>, is_firm: List<Bool> }
  where points.size >= 2 and turns.size == points.size and is_firm.size == points.size

pub fn Outline.is_loop(self) -> Bool { @points[0] == @points[@points.size - 1] }
pub fn Outline.is_corner(self, at: Size) -> Bool { @turns[at] >= corner_degrees }

// Whether the key has to pass near this point.
pub fn Outline.must_keep(self, at: Size) -> Bool { @is_corner(at) or @is_firm[at] }

pub fn Outline.corners(self) -> List<Size> {
  List.filled_by(@points.size, at => Size(at)).filter(at => @is_corner(at))
}

pub data Corner { at: Point, turn: F64 }

// An open outline's ends are left out. They turn only where they belong to a fine stretch.
pub fn Outline.firm_corners(self) -> List<Corner> {
  @corners()
    .filter(at => @is_firm[at] and (@is_loop() or 0 < at < @points.size - 1))
    .map(at => Corner { at: @points[at], turn: @turns[at] })
}

// The first and last position of each stretch with no point inside that has to be kept. Dots can
// start again on one and lose no corner, which is what makes the rounds of printing end.
pub fn Outline.sides(self) -> List<(Size, Size)> {
  kept = List.filled_by(@points.size, at => Size(at)).filter(at => @must_keep(at))
  ends = [0] + kept + [@points.size - 1]
  List.filled_by(ends.size - 1, i => (ends[i], ends[i + 1]))
}

// The outlines come longest first. `lengths` has the whole length of each line that was studied.
pub data Parts { outlines: List<Outline>, details: List<List<Point>>, lengths: List<F64> }

pub fn study(lines: [List<Point>]) -> Parts {
  lengths = lines.map(line => geometry.length(line))

  // Dots may go at every millimeter. A scribble that's hundreds of meters long gets fewer places.
  step = max(F64(mm), lengths.sum() / 200_000)
  var parts = Parts { outlines: [], details: [], lengths }
  for index, line in lines {
    if is_tiny(line) {
      parts.details.push(line)
    } else {
      parts.add(with_fine_stretches_whole(trace(index, line, step)))
    }
  }

  parts.outlines.sort_by(outline => -geometry.length(outline.points))
  parts
}

// Cuts the fine stretches out of an outline, and adds them and the pieces that are left.
fn Parts.add(edit self, outline: Outline) {
  var pieces = List<Outline>(), from = 0
  for (first, last) in fine_stretches(outline) {
    pieces.push(outline.piece(from, first))
    @details.push(outline.points[first..last + 1])
    from = last
  }

  end = outline.piece(from, outline.points.size - 1)
  rest = if outline.is_loop() and not pieces.is_empty() {
    end.followed_by(pieces.remove(0))
  } else {
    end
  }

  for piece in pieces + [rest] {
    if is_tiny(piece.points) { @details.push(piece.points) } else { @outlines.push(piece) }
  }
}

fn is_tiny(line: [Point]) -> Bool { geometry.extent(line) <= detail_size }

fn Outline.piece(self, from: Size, to: Size) -> Outline {
  Outline {
    source: @source,
    points: @points[from..to + 1],
    turns: @turns[from..to + 1],
    is_firm: @is_firm[from..to + 1],
  }
}

// `next` has to start where this ends.
fn Outline.followed_by(self, next: Outline) -> Outline {
  Outline {
    source: @source,
    points: @points + next.points[1..],
    turns: @turns + next.turns[1..],
    is_firm: @is_firm + next.is_firm[1..],
  }
}

// A loop that starts within a fine stretch would cut it in two, so this starts it just before.
fn with_fine_stretches_whole(take outline: Outline) -> Outline {
  if not outline.is_loop() { return outline }
  (twice, lap) = (outline.followed_by(outline), outline.points.size - 1)
  for (first, last) in fine_stretches(twice) {
    if first <= lap <= last and last - first < lap {
      return twice.piece(first - 1, first - 1 + lap)
    }
  }

  outline
}

// The first and last corner of each stretch that's too fine for dots.
fn fine_stretches(outline: Outline) -> List<(Size, Size)> {
  var groups = List<List<Size>>()
  for at in 1..outline.points.size - 1 {
    if outline.turns[at] < sharp_degrees { continue }
    if groups.last()?.last() is some(previous)
        and geometry.length(outline.points[previous..at + 1]) <= fine_spacing {
      groups[groups.size - 1].push(at)
    } else {
      groups.push([at])
    }
  }

  groups.filter(group => group.size >= fine_corners).map(group => (group[0], group[group.size - 1]))
}

// The points of a line that turn like a corner and aren't wobbles.
pub fn corner_points(line: [Point]) -> List<Point> {
  vertices = vertices_of(line)
  var found = List<Point>()
  for at, vertex in vertices {
    if is_firm_corner(vertices, at) { found.push(vertex) }
  }

  found
}

// A line whose ends all but meet is closed.
fn vertices_of(line: [Point]) -> List<Point> {
  if distance(line[0], line[line.size - 1]) <= wobble { from_outermost(line) } else { copy line }
}

fn trace(source: Size, line: [Point], step: F64) -> Outline {
  vertices = vertices_of(line)
  var points: List<Point> = [vertices[0]], positions: List<Size> = [0]
  for i in 1..vertices.size {
    geometry.walk(vertices[i - 1], vertices[i], step, p => points.push(p))
    positions.push(points.size - 1)
  }

  var turns = List.filled(points.size, 0.0)
  for i in skeleton(vertices, wobble) {
    turns[positions[i]] = turning.degrees(vertices, i, turn_reach)
  }

  // The turn where a loop closes is kept at its end. It matters if the loop is cut elsewhere.
  turns[0] = 0.0

  var is_firm = List.filled(points.size, false)
  for i, at in positions { is_firm[at] = is_firm_corner(vertices, i) }

  Outline { source, points, turns, is_firm }
}

// A wobble can turn like a corner too. But it stands less than 1 mm off the straight line between
// the points that its turn is measured from, and it no longer turns like one from twice as far.
fn is_firm_corner(line: [Point], at: Size) -> Bool {
  turn = turning.degrees(line, at, turn_reach)
  if turn < corner_degrees { return false }
  F64(turn_reach) * (turn / 2).to_radians().sin() >= wobble
    or turning.degrees(line, at, 2 * turn_reach) >= corner_degrees
}

// A loop's first point always gets a dot, and the drawing may start it halfway along a side. So
// this starts and ends it at the point that's farthest out, where it has to bend.
fn from_outermost(ring: [Point]) -> List<Point> {
  center = geometry.bounds(ring).center()
  first = ring.find_max_by(p => distance_squared(p, center)) else panic("a loop has points")
  ring[first..] + ring[..first + 1]
}

// The positions of the few points that it takes to follow a line within this tolerance, in order,
// by Douglas and Peucker's method.
pub fn skeleton(points: [Point], tolerance: F64) -> List<Size> {
  var kept: List<Size> = [0], ends: List<Size> = [points.size - 1]
  while ends.last() is some(to) {
    from = kept[kept.size - 1]
    (at, stray) = farthest(points, from, to)
    if stray <= tolerance {
      // A side that's parallel to the straight line can be split anywhere, and is joined again
      // here.
      is_straight =
        kept.size > 1 and goes_straight(points[kept[kept.size - 2]], points[from], points[to])
      if is_straight { kept.pop() }
      kept.push(to)
      ends.pop()
    } else if to - from > 4000 and min(at - from, to - at) < (to - from) / 8 {
      ends.push((from + to) / 2)  // Uneven splits of a long zigzag would take quadratic time.
    } else {
      ends.push(at)
    }
  }

  kept
}

// Whether a line that passes these points has no bend at the middle one, apart from rounding.
pub fn goes_straight(before: Point, at: Point, after: Point) -> Bool {
  distance_to_side(at, before, after) < straight
}

// The point between two others that strays farthest from the straight line, and how far that is.
pub fn farthest(points: [Point], from: Size, to: Size) -> (Size, F64) {
  var found = from, most = 0.0
  for at in from + 1..to {
    stray = distance_to_side(points[at], points[from], points[to])
    if stray > most {
      found = at
      most = stray
    }
  }

  (found, most)
}
