// A thread that's taking more dots, and where the next would do the most good. Only a finished
// thread can have its dots moved or taken away, so neither can leave an offer out of date.
import ./board { Board }
import ./outline
import ./thread { Gain, SpanGain, Thread, jump_discount }
import ./track { Track }

// A place for a dot, as a position on the outline.
data Offer { at: Size, gain: Gain }

fn is_better(a: Offer, b: Offer) -> Bool {
  a.gain.most() > b.gain.most() or (a.gain.most() == b.gain.most() and a.at < b.at)
}

// `offers` has the best place in each of the thread's spans. `is_refused` marks the places where
// there was no room, so that each is tried only once.
pub type Growing { thread: Thread, offers: List<Offer?>, is_refused: List<Bool> }

pub fn Growing.new(take thread: Thread, board: Board) -> Growing {
  is_refused = copy thread.track.is_cramped
  var growing = Growing { thread, offers: [], is_refused }
  for index in 0..growing.thread.spans.size {
    offer = growing.best_offer(index, board)
    growing.offers.push(offer)
  }

  growing
}

pub fn Growing.finish(take self) -> Thread { take @thread }

// Places an outline's first two dots: as near to its ends as there's room, or across a loop.
// Returns none, and places neither, if two don't fit.
pub fn Growing.start(track: Frozen<Track>, edit board: Board) -> Growing? {
  Growing.start_within(track, 0, track.outline.points.size - 1, edit board)
}

// The same, on the stretch between two positions.
pub fn Growing.start_within(
  track: Frozen<Track>,
  first: Size,
  last: Size,
  edit board: Board,
) -> Growing? {
  points = track.outline.points
  from = try track.open.first_where(at => first <= at <= last and board.add(points[at]))
  if track.outline.is_loop() and from == 0 and last == points.size - 1 {
    var growing = Growing(Thread(track, [from, last]), board)
    if growing.add_dot(edit board) { return growing }
  } else {
    for to in reverse track.open {
      if from < to <= last and board.add(points[to]) {
        return Growing(Thread(track, [from, to]), board)
      }
    }
  }

  board.remove(points[from])
  none
}

// What the best place for another dot would gain, or none if there's no place left.
pub fn Growing.best_gain(self) -> F64? { @best_span()?.gain }

// Puts a dot in the best place. If newer dots have taken that room, it returns false instead, and
// finds the next best for the next call.
pub fn Growing.add_dot(edit self, edit board: Board) -> Bool {
  index = @best_span()?.index else return false
  at = @offers[index]?.at else panic("the best span has an offer")
  is_added = @thread.split(index, at, edit board)
  @offers[index] = @best_offer(index, board)
  if is_added { @offers.insert(index + 1, @best_offer(index + 1, board)) }
  is_added
}

// The dots along a straight side will be evened out, so a side is judged by its mean jump. By its
// longest, it would go on taking dots until it had twice as many.
fn Growing.best_span(self) -> SpanGain? {
  spans = @thread.spans
  var choices = List<SpanGain>(), start = 0
  for end in 1..=spans.size {
    if end < spans.size and @is_straight_at(end) { continue }
    total = spans[start..end].sum(span => @thread.jump(span))
    jump = total / F64(end - start) / 2 / jump_discount
    if @offers[start..end].find_max_by(offer => offer?.gain.most() else -1.0) is some(best)
        and @offers[start + best] is some(offer) {
      choices.push(SpanGain { index: start + best, gain: max(offer.gain.bend, jump) })
    }

    start = end
  }

  choices.max_by(choice => choice.gain)
}

// Whether the pencil goes straight on at the dot that starts this span.
fn Growing.is_straight_at(self, index: Size) -> Bool {
  (places, before, after) = (@thread.places, @thread.spans[index - 1], @thread.spans[index])
  outline.goes_straight(places[before.from], places[after.from], places[after.to])
}

// The best place in a span that has room for a dot. A span that's printed has none.
fn Growing.best_offer(edit self, index: Size, board: Board) -> Offer? {
  span = @thread.spans[index]
  if span.must_print { return none }
  var offers = List<Offer>()
  for at in span.from + 1..span.to {
    if not @is_refused[at] {
      offers.push(Offer { at, gain: @thread.gain(span.from, at, span.to) })
    }
  }

  // The best is usually taken, so sorting the thousands on a long line would be wasted.
  var waiting = Heap.of(offers, is_better)
  while waiting.pop(is_better) is some(offer) {
    if board.has_room(@thread.places[offer.at]) { return offer }
    @is_refused[offer.at] = true
  }

  none
}
