// Decides which spans of a thread the child draws, and which are printed.
import ./board { Board }
import ./geometry { Point, distance_to_side }
import ./growing { Growing }
import ./key { Key }
import ./outline
import ./puzzle { Plan }
import ./thread { Span, Thread }
import ./tolerances { large_miss, small_miss }

// Adds the thread's dots to the plan, and prints the parts of its outline that they don't cover.
pub fn add_to_plan(thread: Thread, edit plan: Plan, board: Board) {
  points = thread.places
  for stub in [
    points[..thread.spans[0].from + 1],
    points[thread.spans[thread.spans.size - 1].to..],
  ] {
    if stub.size > 1 { plan.printed.push(stub) }
  }

  is_printed = printed_spans(thread, board)
  first = if thread.is_closed() {
    is_printed.find(true) else panic("a loop has a printed span")
  } else {
    0
  }

  var run = List<Point>()
  for offset in 0..thread.spans.size {
    index = (first + offset) % thread.spans.size
    Span { from, to, .. } = thread.spans[index]
    if is_printed[index] {
      plan.printed.push(points[from..to + 1])
      if not run.is_empty() { plan.runs.push(replace(edit run, [])) }
    } else {
      if run.is_empty() { run.push(points[from]) }
      run.push(points[to])
    }
  }

  plan.runs.push(run)
}

// Which spans are printed for the child. Every dot keeps at least one span to draw.
fn printed_spans(thread: Thread, board: Board) -> List<Bool> {
  points = thread.places
  count = thread.spans.size
  var is_printed = thread.spans.map(span => span.must_print)

  for index in 0..count {
    if is_printed[index] { continue }
    has_neighbors = thread.is_closed() or 0 < index < count - 1
    is_apart = not is_printed[(index + count - 1) % count] and not is_printed[(index + 1) % count]
    if has_neighbors
        and is_apart
        and thread.has_cramped_bend(thread.spans[index], small_miss, board) {
      is_printed[index] = true
    }
  }

  // No dot has two labels, so the child can't close a loop.
  if thread.is_closed() and not is_printed.has(true) {
    shortest = thread.spans.find_min_by(span => geometry.length(points[span.from..span.to + 1]))
      else panic("a thread has spans")
    is_printed[shortest] = true
  }

  is_printed
}

// The spans that are left for the child.
fn drawn_spans(thread: Thread, board: Board) -> List<Span> {
  var drawn = List<Span>()
  for index, is_printed in printed_spans(thread, board) {
    if not is_printed { drawn.push(thread.spans[index]) }
  }

  drawn
}

// Whether the pencil would miss the outline by over 6 mm, for want of room or for want of dots.
pub fn strays_far(thread: Thread, board: Board) -> Bool {
  drawn_spans(thread, board).any(span => {
    (_, stray) = outline.farthest(thread.places, span.from, span.to)
    stray > large_miss
  })
}

// The spans where it would do so for want of room, which only printing can mend. There are none if
// they're all that's drawn, as starting again could then lose them forever.
pub fn too_cramped_to_draw(thread: Thread, board: Board) -> List<Span> {
  cramped =
    drawn_spans(thread, board).filter(span => thread.has_cramped_bend(span, large_miss, board))
  if cramped.size < thread.spans.count(span => not span.must_print) { cramped } else { [] }
}

// Whether a corner of its outline is too far from every line of the key.
pub fn loses_corner(thread: Thread, key: Key) -> Bool {
  thread.spans.any(span => loses_corner_in(thread, span, key))
}

fn loses_corner_in(thread: Thread, span: Span, key: Key) -> Bool {
  if span.must_print { return false }
  points = thread.places
  for at in span.from + 1..span.to {
    // Most corners are near their own pencil line, which saves searching the whole key.
    if thread.track.outline.must_keep(at)
        and distance_to_side(points[at], points[span.from], points[span.to]) > small_miss
        and not key.passes(points[at].vector(), points[at].vector(), small_miss) {
      return true
    }
  }

  false
}

// Prints the spans that lose a corner in this key, or are too cramped to draw. If that's all of
// them, as in a V with two dots, it starts again on its longest side. Returns none if there's no
// room for that.
pub fn mend(take losing: Thread, key: Key, edit board: Board) -> Thread? {
  var thread = losing
  cramped = too_cramped_to_draw(thread, board)
  drawn = thread.spans.filter(span => {
    not span.must_print and not cramped.has(span) and not loses_corner_in(thread, span, key)
  })

  if thread.draw_only(drawn, edit board) { return thread }
  sides = thread.track.outline.sides()
  (first, last) = sides.max_by(((from, to)) => geometry.length(thread.places[from..to + 1]))
    else panic("a line has two ends")
  Growing.start_within(thread.track, first, last, edit board)?.finish()
}
