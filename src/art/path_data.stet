// Reads a path's `d`.
import scan { Scanner }
import vectors { Vec2, vec2 }
import ./curves { Arc, Subpath }
import ./decimals { vector_sum, sum }
import ./numbers

// Returns none if any of it is bad. A move that draws nothing makes no subpath.
pub fn parse(text: Str) -> List<Subpath>? {
  var input = scan.new(text.trim()), pen = Pen { current: Subpath { start: Vec2.zero() } }
  if input.peek_byte() is not (none | some('M' | 'm')) { return none }
  while input.next() is some(letter) {
    input.skip_while(numbers.spaces)
    var command = letter.lower_ascii()
    loop {
      has_comma = try pen.draw(command, letter is 'a'..='z', edit input)
      is_repeated = command != 'z' and input.peek_byte() is some('0'..='9' | '+' | '-' | '.')
      if has_comma and not is_repeated { return none }
      if not is_repeated { break }
      if command == 'm' { command = 'l' }
    }
  }

  pen.move_to(Vec2.zero())
  take pen.finished
}

// The last handle of the command before, if that drew a curve. A shorthand mirrors it.
type Handle = neither | cubic(Vec2<F64>) | quadratic(Vec2<F64>)

type Pen { finished: List<Subpath> = [], current: Subpath, handle: Handle = :neither }

fn Pen.move_to(edit self, start: Vec2<F64>) {
  done = replace(edit @current, Subpath { start })
  if not done.segments.is_empty() { @finished.push(done) }
}

// Reads one command's numbers, and draws it. Returns whether a comma followed, or none if it's bad.
fn Pen.draw(edit self, command: Char, is_relative: Bool, edit input: Scanner) -> Bool? {
  var n = [0.0; 7], has_comma = false
  for i in 0..try number_count(command) {
    n[i] = try if command == 'a' and i is 3 | 4 {
      read_flag(edit input)
    } else {
      numbers.read(edit input)
    }

    has_comma = numbers.skip_separator(edit input)
  }

  at = @current.end()
  base = if is_relative { at } else { Vec2.zero() }
  (p, q, r) = (
    vector_sum(base, vec2(n[0], n[1])),
    vector_sum(base, vec2(n[2], n[3])),
    vector_sum(base, vec2(n[4], n[5])),
  )
  last = replace(edit @handle, :neither)
  match command {
    'm' => @move_to(p)
    'l' => @current.line_to(p)
    'h' => @current.line_to(vec2(p.x, at.y))
    'v' => @current.line_to(vec2(at.x, sum(base.y, n[0])))
    'c' => @cubic(p, q, r)
    's' => @cubic(if last is :cubic(handle) { at * 2 - handle } else { at }, p, q)
    'q' => @quadratic(p, q)
    't' => @quadratic(if last is :quadratic(handle) { at * 2 - handle } else { at }, p)
    'a' => @current.arc_to(
      Arc { radii: vec2(n[0], n[1]), degrees: n[2], is_large: n[3] == 1, is_clockwise: n[4] == 1 },
      vector_sum(base, vec2(n[5], n[6])),
    )
    else => @close()
  }

  has_comma
}

fn number_count(command: Char) -> Size? {
  match command {
    'z' => 0
    'h' | 'v' => 1
    'm' | 'l' | 't' => 2
    's' | 'q' => 4
    'c' => 6
    'a' => 7
    else => none
  }
}

// A flag is one digit, and needs nothing after it.
fn read_flag(edit input: Scanner) -> F64? {
  if input.eat("0") { 0.0 } else if input.eat("1") { 1.0 } else { none }
}

fn Pen.cubic(edit self, first: Vec2<F64>, second: Vec2<F64>, to: Vec2<F64>) {
  @current.segments.push(:curve(first, second, to))
  @handle = :cubic(second)
}

fn Pen.quadratic(edit self, handle: Vec2<F64>, to: Vec2<F64>) {
  @cubic(@current.end().mix(handle, 2.0 / 3), to.mix(handle, 2.0 / 3), to)
  @handle = :quadratic(handle)
}

// What follows starts a new subpath at the same point.
fn Pen.close(edit self) {
  @current.close()
  @move_to(@current.start)
}
