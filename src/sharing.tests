import random
import ./geometry { Point, distance }
import ./maker
import ./reader { read_sheet, segments }
import ./shapes { at }
import ./sketches { picture_of }
import ./svg

test "a line that's given again is dropped" {
  (roof, floor) = (shapes.line([(0, 5), (5, 0), (9, 5)]), shapes.line([(0, 9), (9, 9)]))
  expect without_repeats([roof, floor, roof.reversed(), floor]) == [0, 1]
}

type Coordinate = Int where 0 <= it <= 2

test "only repeats are dropped" (drawn: List<List<(Coordinate, Coordinate)>>) {
  lines = drawn.map(points => points.map(((x, y)) => at(x, y)))
  kept = without_repeats(lines).map(index => lines[index])
  for given in lines {
    expect kept.count(one => one == given or one == given.reversed()) <= 1
  }

  expect Set.of(kept.join([])) == Set.of(lines.join([]))
  sides = kept.flat_map(one => segments(one) + segments(one.reversed()))
  expect lines.flat_map(one => segments(one)).all(side => side.0 == side.1 or sides.has(side))
}

// Lines on squared paper, which often run along each other and go back over themselves.
fn doodle(edit rng: random.Rng) -> List<List<Point>> {
  ways = [(1, 0), (0, 1), (1, 0), (0, 1), (1, 1), (1, -1), (2, 1)]
  List.filled_by(rng.between(1, 5), _ => {
    var line: List<Point> = [Point { x: rng.below(4), y: rng.below(4) }]
    for _ in 0..rng.between(1, 6) {
      ((across, down), steps) = (ways[rng.below(ways.size)], rng.between(-4, 4))
      last = line[line.size - 1]
      next = Point { x: last.x + across * steps, y: last.y + down * steps }
      if -2 <= next.x <= 6 and -2 <= next.y <= 6 { line.push(next) }
    }

    if rng.chance(0.4) { line.push(line[0]) }
    line.dedup()
    line
  })
}

// The paper is turned by `degrees`, and the numbers are rounded as a drawing program's are.
fn text_of(lines: [List<Point>], degrees: Int) -> Text {
  (cos, sin) = (F64(degrees).to_radians().cos(), F64(degrees).to_radians().sin())
  lines
    .map(
      line => line
        .map(p => {
          (x, y) = (F64(p.x) * cos - F64(p.y) * sin, F64(p.x) * sin + F64(p.y) * cos)
          "{x.to_fixed(4)},{y.to_fixed(4)}"
        })
        .join(" ")
    )
    .join("\n")
}

// A side, cut at each crossing of the paper's lines. Two sides share whole steps or nothing.
fn steps(from: Point, to: Point) -> List<(Point, Point)> {
  count = (to.x - from.x).abs().gcd((to.y - from.y).abs())
  points = List.filled_by(count + 1, i => Point {
    x: from.x + (to.x - from.x) / count * i,
    y: from.y + (to.y - from.y) / count * i,
  })

  List.filled_by(count, i => (points[i], points[i + 1]))
}

// The lines that aren't given again: no set of lines with more points, or with as many and earlier
// in the file, has all of their points and sides.
fn given_once(lines: [List<Point>]) -> List<List<Point>> {
  var kept = List<List<Point>>()
  for i, line in lines {
    var others = List<(Point, Point)>()
    for j, other in lines {
      if (-other.size, j) < (-line.size, i) {
        others.extend(segments(other) + segments(other.reversed()))
        others.extend(other.map(p => (p, p)))
      }
    }

    if not segments(line).all(side => others.has(side)) { kept.push(line) }
  }

  kept
}

// What the parent would write, to have each stretch once. Lengths within `tie` are equal.
fn by_hand(given: [List<Point>], tie: F64) -> List<List<Point>> {
  lines = given_once(given)
  var waiting = List.filled_by(lines.size, i => i), seen = Set<(Point, Point)>()
  var pieces = lines.map(_ => List<List<Point>>())
  while waiting.map(i => geometry.length(lines[i])).max_by(length => length) is some(longest) {
    turn = waiting.filter(i => geometry.length(lines[i]) >= longest - tie)
    waiting.retain(i => not turn.has(i))
    for i in turn { pieces[i] = unseen_pieces(lines[i], edit seen) }
  }

  pieces.join([])
}

fn unseen_pieces(line: [Point], edit seen: Set<(Point, Point)>) -> List<List<Point>> {
  if line.size == 1 { return [copy line] }
  var pieces = List<List<Point>>(), is_drawing = false
  for side in 1..line.size {
    for i, (from, to) in steps(line[side - 1], line[side]) {
      if seen.has((from, to)) {
        is_drawing = false
        continue
      }

      seen.extend([(from, to), (to, from)])
      if not is_drawing { pieces.push([from]) }
      edit piece = pieces[pieces.size - 1]
      if is_drawing and i > 0 { piece.pop() }
      piece.push(to)
      is_drawing = true
    }
  }

  pieces
}

// How long the side of a square is on the page.
fn square_size(lines: [List<Point>], degrees: Int) -> F64 {
  points = Set.of(lines.join([])).keys()
  far = points.find_max_by(p => distance(p, points[0])) else panic("a doodle has points")
  if far == 0 { return 1.0 }
  placed = picture_of(text_of(points.map(p => [p]), degrees)).lines
  distance(placed[0][0], placed[far][0]) / distance(points[0], points[far])
}

// The puzzle and its key, or else the count that's offered.
fn pages(text: Str, count: maker.DotCount) -> List<Text> {
  picture = picture_of(text)
  made = maker.make(picture, :ones, count) catch e { return ["{e.placed}"] }
  [svg.puzzle_page(made), svg.key_page(made)]
}

test "any drawing has the pages that I'd get by leaving out what's shared" (seed: u32) {
  set_time_limit(120s)
  var rng = random.new(seed)
  (lines, degrees, count) = (doodle(edit rng), rng.below(3) * rng.below(90), rng.between(2, 30))
  wanted = by_hand(lines, 2 / square_size(lines, degrees))
  expect pages(text_of(lines, degrees), count) == pages(text_of(wanted, degrees), count)
}

// This doesn't ask which line keeps a stretch. The pencil can only shorten a line, and rounding to
// the page adds less than a hundredth.
test "no key is longer than its drawing, with each stretch counted once" (seed: u32) {
  set_time_limit(120s)
  var rng = random.new(seed)
  (lines, degrees, count) = (doodle(edit rng), rng.below(3) * rng.below(90), rng.between(20, 30))
  var stretches = Set<(Point, Point)>()
  for line in lines {
    for side in 1..line.size {
      for (from, to) in steps(line[side - 1], line[side]) {
        stretches.extend([(from, to), (to, from)])
      }
    }
  }

  [_, key_page] = pages(text_of(lines, degrees), count) else return
  key = read_sheet(key_page)
  once = stretches.keys().sum(((from, to)) => distance(from, to)) / 2 * square_size(lines, degrees)
  expect (key.drawn + key.printed).sum(((from, to)) => distance(from, to)) <= 1.01 * once
}
