// The dots on one outline.
import ./board { Board }
import ./geometry { Point, distance, distance_squared, distance_to_side }
import ./outline
import ./tolerances { small_miss }
import ./track { Track }

// A corner counts for this many times as much as a curve that strays as far from the pencil line.
const corner_weight = 2.5

// Splitting a straight jump counts for this many times less than the shorter part's length.
pub const jump_discount = 40.0

// A pencil line covers this much straying. Counting it would hold dots back at rounding errors.
const pencil_width = 5.0

// Dots have all but stopped moving after this many rounds.
const settling_rounds = 30

// The good that a dot does. Dots go where the drawing strays most from the pencil line, which
// `bend` measures. When it no longer does, they halve the longest jumps.
pub data Gain { bend: F64, jump: F64 }

pub fn Gain.most(self) -> F64 { max(@bend, @jump) }

// What adding or keeping a dot gains, at the span with this index.
pub data SpanGain { index: Size, gain: F64 }

// The part of the outline from one dot to the next. One that `must_print` would lose its shape if
// it were drawn, and lies between two others.
pub data Span { from: Size, to: Size, must_print: Bool = false }

// The spans are in order, and their ends are positions in `places`. Those are the points of the
// track's outline, except that `divided` moves some along it.
pub type Thread {
  pub readonly track: Frozen<Track>,
  pub readonly places: List<Point>,
  pub readonly spans: List<Span>,
}

// The dots at these positions, which are in order, have to be on the board.
pub fn Thread.new(track: Frozen<Track>, ends: [Size]) -> Thread {
  spans = List.filled_by(ends.size - 1, i => Span { from: ends[i], to: ends[i + 1] })
  Thread { track, places: track.outline.points, spans }
}

// Whether the last span ends at the first dot.
pub fn Thread.is_closed(self) -> Bool {
  @track.outline.is_loop()
    and @spans[0].from == 0
    and @spans[@spans.size - 1].to == @places.size - 1
}

// Places a dot at each end of each straight side, so that every span is one. Returns none, and
// places no dot, if one has no room, as on a curve, whose sides are too short.
pub fn Thread.on_corners(track: Frozen<Track>, edit board: Board) -> Thread? {
  (outline, points, ends) = (track.outline, track.outline.points, track.side_ends)
  corners = if outline.is_loop() { ends[1..] } else { ends[..] }
  before = board.count()
  if corners.all(at => board.add(points[at])) { return Thread(track, ends) }
  board.undo_to(before)
  none
}

pub fn Thread.jump(self, span: Span) -> F64 { distance(@places[span.from], @places[span.to]) }

// What a dot at position `at` gains, between dots at the other two.
pub fn Thread.gain(self, from: Size, at: Size, to: Size) -> Gain {
  (before, point, after) = (@places[from], @places[at], @places[to])
  weight = if @track.outline.is_corner(at) { corner_weight } else { 1.0 }
  Gain {
    bend: distance_to_side(point, before, after) * weight,
    jump: min(distance(point, before), distance(point, after)) / jump_discount,
  }
}

// Puts a dot inside a span, or returns false if there's no room.
pub fn Thread.split(edit self, index: Size, at: Size, edit board: Board) -> Bool {
  if not board.add(@places[at]) { return false }
  to = replace(edit @spans[index].to, at)
  @spans.insert(index + 1, Span { from: at, to })
  true
}

// The thread with each span, which has to be straight, cut into this many equal parts. Returns
// none, and places no dot, if one has no room.
pub fn Thread.divided(self, parts: [Int], edit board: Board) -> Thread? {
  before = board.count()
  var thread = Thread { track: @track, places: @places, spans: [] }
  for index, side in @spans {
    if not thread.add_side(side, parts[index], edit board) {
      board.undo_to(before)
      return none
    }
  }

  thread
}

// Adds a straight side as this many spans. Each dot between them takes the nearest place that's
// left. Returns false at the first that has no place or no room.
fn Thread.add_side(edit self, side: Span, parts: Int, edit board: Board) -> Bool {
  (start, end) = (@places[side.from].vector(), @places[side.to].vector())
  var from = side.from
  for done in 1..parts {
    dot = Point.nearest(start.mix(end, F64(done) / F64(parts)))
    skipped = @places[from + 1..side.to].find_min_by(place => distance_squared(place, dot))
      else return false
    if not board.add(dot) { return false }
    at = from + 1 + skipped
    @places[at] = dot
    @spans.push(Span { from, to: at })
    from = at
  }

  @spans.push(Span { from, to: side.to })
  true
}

// What its least useful dot gains, or none if it has no dot to spare.
pub fn Thread.least_gain(self) -> F64? { @spare_dot()?.gain }

// Takes that dot away, or returns false.
pub fn Thread.drop_dot(edit self, edit board: Board) -> Bool {
  index = @spare_dot()?.index else return false
  dropped = @spans.remove(index)
  board.remove(@places[dropped.from])
  @spans[index - 1].to = dropped.to
  true
}

// The span that starts at the least useful dot. Only a dot between two drawn spans can be spared,
// and a loop keeps two.
fn Thread.spare_dot(self) -> SpanGain? {
  if @is_closed() and @spans.size <= 2 { return none }
  var choices = List<SpanGain>()
  for index in 1..@spans.size {
    (before, after) = (@spans[index - 1], @spans[index])
    if before.must_print or after.must_print { continue }
    choices.push(SpanGain { index, gain: @gain(before.from, after.from, after.to).most() })
  }

  choices.min_by(choice => choice.gain)
}

// Slides each dot that isn't at a corner along the outline, until the spans on its two sides fit
// about equally well. Halving alone leaves some twice as long as others.
pub fn Thread.settle(edit self, edit board: Board) {
  for _ in 0..settling_rounds {
    var has_moved = false
    for index in 1..@spans.size {
      if @slide(index, edit board) { has_moved = true }
    }

    if not has_moved { break }
  }
}

// Moves the dot that starts this span, if a nearby place is better and has room.
fn Thread.slide(edit self, index: Size, edit board: Board) -> Bool {
  (from, start, to) = (@spans[index - 1].from, @spans[index].from, @spans[index].to)
  if @track.outline.is_corner(start) { return false }

  // Sliding away from a bend that will be printed would only print more.
  if @spans[index - 1].must_print or @spans[index].must_print { return false }
  if @spans[index - 1..index + 1].any(span => @has_cramped_bend(span, small_miss, board)) {
    return false
  }

  points = @places
  var at = start, least = misfit(points, from, at, to), step = (to - from) / 4
  while step > 0 {
    for other in [at - step, at + step] {
      if other <= from or other >= to { continue }
      tried = misfit(points, from, other, to)
      if tried < least and board.move(points[at], points[other]) {
        at = other
        least = tried
        break
      }
    }

    step /= 2
  }

  @spans[index - 1].to = at
  @spans[index].from = at
  at != start
}

// How much the two pencil lines at a dot stray and stretch. The squares favor an even share.
fn misfit(points: [Point], from: Size, at: Size, to: Size) -> F64 {
  span_misfit(points, from, at) + span_misfit(points, at, to)
}

fn span_misfit(points: [Point], from: Size, to: Size) -> F64 {
  // The mean is steadier than the peak, which jitters as points are rounded. An arc's peak is half
  // as much again.
  mean = points[from..to].sum(p => distance_to_side(p, points[from], points[to])) / F64(to - from)
  stray = max(1.5 * mean - pencil_width, 0.0)
  stretch = distance(points[from], points[to]) / 2 / jump_discount
  stray * stray + stretch * stretch
}

// Whether a span has a bend of over `depth` with no room for its dot, such as a corner that two
// lines share.
pub fn Thread.has_cramped_bend(self, span: Span, depth: F64, board: Board) -> Bool {
  (peak, stray) = outline.farthest(@places, span.from, span.to)
  stray > depth and not board.has_room(@places[peak])
}

// Leaves only these spans to be drawn, and takes away each dot that then has nothing to join.
// Returns false if that's all of them.
pub fn Thread.draw_only(edit self, drawn: [Span], edit board: Board) -> Bool {
  points = @places
  joined = Set.of(drawn.flat_map(span => [points[span.from], points[span.to]]))
  for span in @spans {
    for dot in [points[span.from], points[span.to]] {
      if not joined.has(dot) { board.remove(dot) }
    }
  }

  if drawn.is_empty() { return false }
  var spans = List<Span>()
  for span in drawn {
    if spans.last()?.to is some(from) and from != span.from {
      spans.push(Span { from, to: span.from, must_print: true })
    }

    spans.push(span)
  }

  @spans = spans
  true
}
