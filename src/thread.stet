// The dots on one outline, and where another would do the most good.
import ./board { Board }
import ./geometry { Point, distance, distance_squared, distance_to_segment }
import ./outline
import ./tolerances { small_miss }
import ./track { Track }

// A corner counts for this many times as much as a curve that strays as far from the pencil line.
const corner_weight = 2.5

// Splitting a straight jump counts for this many times less than the shorter part's length.
const jump_discount = 40.0

// A pencil line covers this much straying. Counting it would hold dots back at rounding errors.
const pencil_width = 5.0

// Dots have all but stopped moving after this many rounds.
const settling_rounds = 30

// A place for a dot, as a position on the outline. Dots go where the drawing strays most from the
// pencil line, which `bend` measures. When it no longer does, they halve the longest jumps.
pub data Offer { at: Size, bend: F64, jump: F64 }

fn Offer.gain(self) -> F64 { max(@bend, @jump) }

fn is_better(a: Offer, b: Offer) -> Bool {
  a.gain() > b.gain() or (a.gain() == b.gain() and a.at < b.at)
}

// The part of the outline from one dot to the next, and the best place in it for another. One that
// `must_print` would lose its shape if it were drawn. It has no offer, and lies between two others.
pub data Span { from: Size, to: Size, offer: Offer?, must_print: Bool = false }

// The spans are in order. In a closed thread, the last one ends at the first dot. `is_refused`
// marks the points where there was no room, so that each is tried only once. The `places` are the
// points of the track's outline, except that `divided` moves some along it.
pub type Thread {
  pub readonly track: Frozen<Track>,
  pub readonly places: List<Point>,
  pub readonly is_closed: Bool,
  pub readonly spans: List<Span>,
  is_refused: List<Bool>,
}

// Places an outline's first two dots: as near to its ends as there's room, or across a loop.
// Returns none, and places neither, if two don't fit.
pub fn Thread.start(track: Frozen<Track>, edit board: Board) -> Thread? {
  Thread.start_within(track, 0, track.outline.points.size - 1, edit board)
}

pub fn Thread.start_within(
  track: Frozen<Track>,
  first: Size,
  last: Size,
  edit board: Board,
) -> Thread? {
  (outline, points) = (track.outline, track.outline.points)
  from = try track.open.first_where(at => first <= at <= last and board.add(points[at]))
  is_closed = outline.is_loop() and from == 0 and last == points.size - 1
  var thread = Thread { track, places: points, is_closed, spans: [], is_refused: track.is_cramped }
  if is_closed {
    thread.spans.push(thread.span(from, last, board))
    if thread.add_dot(edit board) { return thread }
  } else {
    for to in reverse track.open {
      if from < to <= last and board.add(points[to]) {
        thread.spans.push(thread.span(from, to, board))
        return thread
      }
    }
  }

  board.remove(points[from])
  none
}

// Places a dot at each end of each straight side, so that every span is one. Returns none, and
// places no dot, if one has no room, as on a curve, whose sides are too short.
pub fn Thread.on_corners(track: Frozen<Track>, edit board: Board) -> Thread? {
  (outline, points, ends) = (track.outline, track.outline.points, track.side_ends)
  corners = if outline.is_loop() { ends[1..] } else { ends[..] }
  if not board.add_all(corners.map(at => points[at])) { return none }

  Thread {
    track,
    places: points,
    is_closed: outline.is_loop(),
    spans: List.filled_by(ends.size - 1, i => Span { from: ends[i], to: ends[i + 1], offer: none }),
    is_refused: track.is_cramped,
  }
}

pub fn Thread.jumps(self) -> List<F64> {
  @spans.map(span => distance(@places[span.from], @places[span.to]))
}

// The thread with each span, which has to be straight, cut into this many equal parts. Returns
// none, and places no dot, if one has no room. It makes no offers.
pub fn Thread.divided(self, parts: [Int], edit board: Board) -> Thread? {
  var places = @places, spans = List<Span>(), dots = List<Point>()
  for index, side in @spans {
    (start, end) = (places[side.from].vector(), places[side.to].vector())
    var from = side.from
    for done in 1..parts[index] {
      // The nearest place that's left on this side moves to the dot.
      dot = Point.nearest(start.mix(end, F64(done) / F64(parts[index])))
      at = from
        + 1
        + try places[from + 1..side.to].find_min_by(place => distance_squared(place, dot))
      places[at] = dot
      dots.push(dot)
      spans.push(Span { from, to: at, offer: none })
      from = at
    }

    spans.push(Span { from, to: side.to, offer: none })
  }

  if board.add_all(dots) { Thread { ..self, places, spans } } else { none }
}

// What the best place for another dot would gain, or none if there's no place left.
pub fn Thread.best_gain(self) -> F64? { @best_span()?.gain }

data Choice { index: Size, gain: F64 }

// The dots along a straight side will be evened out, so a side is judged by its mean jump. By its
// longest, it would go on taking dots until it had twice as many.
fn Thread.best_span(self) -> Choice? {
  var choices = List<Choice>(), start = 0
  for end in 1..=@spans.size {
    if end < @spans.size and @is_straight_at(end) { continue }
    side = @spans[start..end]
    total = side.sum(span => distance(@places[span.from], @places[span.to]))
    jump = total / F64(side.size) / 2 / jump_discount
    if side.find_max_by(span => span.offer?.gain() else -1.0) is some(best)
        and side[best].offer is some(offer) {
      choices.push(Choice { index: start + best, gain: max(offer.bend, jump) })
    }

    start = end
  }

  choices.max_by(choice => choice.gain)
}

// Whether the pencil goes straight on at the dot that starts this span.
fn Thread.is_straight_at(self, index: Size) -> Bool {
  points = @places
  Span { from, to, .. } = @spans[index]
  outline.goes_straight(points[@spans[index - 1].from], points[from], points[to])
}

// Puts a dot in the best place. If newer dots have taken that room, it returns false instead, and
// finds the next best for the next call.
pub fn Thread.add_dot(edit self, edit board: Board) -> Bool {
  index = @best_span()?.index else return false
  Span { from, to, offer, .. } = @spans[index]
  at = offer?.at else panic("the best span has an offer")
  if not board.add(@places[at]) {
    @spans[index] = @span(from, to, board)
    return false
  }

  @spans[index] = @span(from, at, board)
  @spans.insert(index + 1, @span(at, to, board))
  true
}

// What its least useful dot gains, or none if it has no dot to spare.
pub fn Thread.least_gain(self) -> F64? { @spare_dot()?.gain }

// Takes that dot away, or returns false. The offers aren't kept up.
pub fn Thread.drop_dot(edit self, edit board: Board) -> Bool {
  index = @spare_dot()?.index else return false
  dropped = @spans.remove(index)
  board.remove(@places[dropped.from])
  @spans[index - 1].to = dropped.to
  true
}

// The span that starts at the least useful dot. Only a dot between two drawn spans can be spared,
// and a loop keeps two.
fn Thread.spare_dot(self) -> Choice? {
  if @is_closed and @spans.size <= 2 { return none }
  var choices = List<Choice>()
  for index in 1..@spans.size {
    (before, after) = (@spans[index - 1], @spans[index])
    if before.must_print or after.must_print { continue }
    choices.push(Choice { index, gain: @offer(before.from, after.from, after.to).gain() })
  }

  choices.min_by(choice => choice.gain)
}

fn Thread.span(edit self, from: Size, to: Size, board: Board) -> Span {
  var offers = List<Offer>()
  for at in from + 1..to {
    if not @is_refused[at] { offers.push(@offer(from, at, to)) }
  }

  // The best is usually taken, so sorting the thousands on a long line would be wasted.
  var waiting = Heap.of(offers, is_better)
  while waiting.pop(is_better) is some(offer) {
    if board.has_room(@places[offer.at]) { return Span { from, to, offer } }
    @is_refused[offer.at] = true
  }

  Span { from, to, offer: none }
}

fn Thread.offer(self, from: Size, at: Size, to: Size) -> Offer {
  (before, point, after) = (@places[from], @places[at], @places[to])
  weight = if @track.outline.is_corner(at) { corner_weight } else { 1.0 }
  Offer {
    at,
    bend: distance_to_segment(point, before, after) * weight,
    jump: min(distance(point, before), distance(point, after)) / jump_discount,
  }
}

// Looks again for the best places, after dots have been moved or taken away.
pub fn Thread.renew_offers(edit self, board: Board) {
  @is_refused = @track.is_cramped
  for index in 0..@spans.size {
    Span { from, to, must_print, .. } = @spans[index]
    if not must_print { @spans[index] = @span(from, to, board) }
  }
}

// Slides each dot that isn't at a corner along the outline, until the spans on its two sides fit
// about equally well. Halving alone leaves some twice as long as others. The offers aren't
// kept up, so they have to be renewed before another dot is added.
pub fn Thread.settle(edit self, edit board: Board) {
  for _ in 0..settling_rounds {
    var has_moved = false
    for index in 1..@spans.size {
      if @slide(index, edit board) { has_moved = true }
    }

    if not has_moved { break }
  }
}

// Moves the dot that starts this span, if a nearby place is better and has room.
fn Thread.slide(edit self, index: Size, edit board: Board) -> Bool {
  (from, start, to) = (@spans[index - 1].from, @spans[index].from, @spans[index].to)
  if @track.outline.is_corner(start) { return false }

  // Sliding away from a bend that will be printed would only print more.
  if @spans[index - 1].must_print or @spans[index].must_print { return false }
  if @spans[index - 1..index + 1].any(span => @has_cramped_bend(span, small_miss, board)) {
    return false
  }

  points = @places
  var at = start, least = misfit(points, from, at, to), step = (to - from) / 4
  while step > 0 {
    for other in [at - step, at + step] {
      if from < other < to
          and misfit(points, from, other, to) < least
          and board.move(points[at], points[other]) {
        at = other
        least = misfit(points, from, at, to)
        break
      }
    }

    step /= 2
  }

  @spans[index - 1].to = at
  @spans[index].from = at
  at != start
}

// How much the two pencil lines at a dot stray and stretch. The squares favor an even share.
fn misfit(points: [Point], from: Size, at: Size, to: Size) -> F64 {
  span_misfit(points, from, at) + span_misfit(points, at, to)
}

fn span_misfit(points: [Point], from: Size, to: Size) -> F64 {
  // The mean is steadier than the peak, which jitters as points are rounded. An arc's peak is half
  // as much again.
  mean =
    points[from..to].sum(p => distance_to_segment(p, points[from], points[to])) / F64(to - from)
  stray = max(1.5 * mean - pencil_width, 0.0)
  stretch = distance(points[from], points[to]) / 2 / jump_discount
  stray * stray + stretch * stretch
}

// Whether a span has a bend of over `depth` with no room for its dot, such as a corner that two
// lines share.
pub fn Thread.has_cramped_bend(self, span: Span, depth: F64, board: Board) -> Bool {
  (peak, stray) = outline.farthest(@places, span.from, span.to)
  stray > depth and not board.has_room(@places[peak])
}

// Leaves only these spans to be drawn, and takes away each dot that then has nothing to join.
// Returns none if that's all of them.
pub fn Thread.with_only(self, drawn: [Span], edit board: Board) -> Thread? {
  points = @places
  joined = Set.of(drawn.flat_map(span => [points[span.from], points[span.to]]))
  for span in @spans {
    for dot in [points[span.from], points[span.to]] {
      if not joined.has(dot) { board.remove(dot) }
    }
  }

  if drawn.is_empty() { return none }
  var spans = List<Span>()
  for span in drawn {
    if spans.last()?.to is some(from) and from != span.from {
      spans.push(Span { from, to: span.from, offer: none, must_print: true })
    }

    spans.push(span)
  }

  is_closed = @is_closed and spans[0].from == 0 and spans[spans.size - 1].to == points.size - 1
  Thread { ..self, is_closed, spans }
}
