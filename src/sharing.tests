import math { tau }
import random
import ./drawing
import ./geometry { Point, distance }
import ./reader { read_sheet, segments }
import ./shapes { at, walls }
import ./sheet/checks { answer }
import ./sketches { picture_of }

test "a line that's given again is dropped" {
  (roof, floor) = (shapes.line([(0, 5), (5, 0), (9, 5)]), shapes.line([(0, 9), (9, 9)]))
  expect without_repeats([roof, floor, roof.reversed(), floor]) == [0, 1]
}

type Coordinate = Int where 0 <= it <= 2

test "only repeats are dropped" (drawn: List<List<(Coordinate, Coordinate)>>) {
  lines = drawn.map(points => points.map(((x, y)) => at(x, y)))
  kept = without_repeats(lines).map(index => lines[index])
  for given in lines {
    expect kept.count(one => one == given or one == given.reversed()) <= 1
  }

  expect Set.of(kept.join([])) == Set.of(lines.join([]))
  sides = kept.flat_map(one => segments(one) + segments(one.reversed()))
  expect lines.flat_map(one => segments(one)).all(side => side.0 == side.1 or sides.has(side))
}

// Lines on squared paper, which often run along each other and go back over themselves.
fn doodle(edit rng: random.Rng) -> List<List<Point>> {
  ways = [(1, 0), (0, 1), (1, 0), (0, 1), (1, 1), (1, -1), (2, 1)]
  List.filled_by(rng.between(1, 5), _ => {
    var line: List<Point> = [Point { x: rng.below(4), y: rng.below(4) }]
    for _ in 0..rng.between(1, 6) {
      ((across, down), squares) = (ways[rng.below(ways.size)], rng.between(-4, 4))
      last = line[line.size - 1]
      next = Point { x: last.x + across * squares, y: last.y + down * squares }
      if -2 <= next.x <= 6 and -2 <= next.y <= 6 { line.push(next) }
    }

    if rng.chance(0.4) { line.push(line[0]) }
    line.dedup()
    line
  })
}

// The paper is turned by `degrees`, and the numbers are rounded as a drawing program's are.
fn text_of(lines: [List<Point>], degrees: Int) -> Text {
  (cos, sin) = (F64(degrees).to_radians().cos(), F64(degrees).to_radians().sin())
  lines
    .map(
      line => line
        .map(p => {
          (x, y) = (F64(p.x) * cos - F64(p.y) * sin, F64(p.x) * sin + F64(p.y) * cos)
          "{x.to_fixed(4)},{y.to_fixed(4)}"
        })
        .join(" ")
    )
    .join("\n")
}

// A side, cut at each crossing of the paper's lines. Two sides share whole steps or nothing.
fn unit_steps(from: Point, to: Point) -> List<(Point, Point)> {
  count = (to.x - from.x).abs().gcd((to.y - from.y).abs())
  points = List.filled_by(count + 1, i => Point {
    x: from.x + (to.x - from.x) / count * i,
    y: from.y + (to.y - from.y) / count * i,
  })

  List.filled_by(count, i => (points[i], points[i + 1]))
}

// The lines that aren't given again: no set of lines with more points, or with as many and earlier
// in the file, has all of their points and sides.
fn given_once(lines: [List<Point>]) -> List<List<Point>> {
  var kept = List<List<Point>>()
  for i, line in lines {
    var others = List<(Point, Point)>()
    for j, other in lines {
      if (-other.size, j) < (-line.size, i) {
        others.extend(segments(other) + segments(other.reversed()))
        others.extend(other.map(p => (p, p)))
      }
    }

    if not segments(line).all(side => others.has(side)) { kept.push(line) }
  }

  kept
}

// What the parent would write, to have each stretch once. Lengths within `tie` are equal.
fn by_hand(given: [List<Point>], tie: F64) -> List<List<Point>> {
  lines = given_once(given)
  var waiting = List.filled_by(lines.size, i => i), seen = Set<(Point, Point)>()
  var pieces = lines.map(_ => List<List<Point>>())
  while waiting.map(i => geometry.length(lines[i])).max_by(length => length) is some(longest) {
    turn = waiting.filter(i => geometry.length(lines[i]) >= longest - tie)
    waiting.retain(i => not turn.has(i))
    for i in turn { pieces[i] = unseen_pieces(lines[i], edit seen) }
  }

  pieces.join([])
}

fn unseen_pieces(line: [Point], edit seen: Set<(Point, Point)>) -> List<List<Point>> {
  if line.size == 1 { return [copy line] }
  var pieces = List<List<Point>>(), is_drawing = false
  for side in 1..line.size {
    for i, (from, to) in unit_steps(line[side - 1], line[side]) {
      if seen.has((from, to)) {
        is_drawing = false
        continue
      }

      seen.extend([(from, to), (to, from)])
      if not is_drawing { pieces.push([from]) }
      edit piece = pieces[pieces.size - 1]
      if is_drawing and i > 0 { piece.pop() }
      piece.push(to)
      is_drawing = true
    }
  }

  pieces
}

// How long the side of a square is on the page.
fn square_size(lines: [List<Point>], degrees: Int) -> F64 {
  points = Set.of(lines.join([])).keys()
  far = points.find_max_by(p => distance(p, points[0])) else panic("a doodle has points")
  if far == 0 { return 1.0 }
  placed = picture_of(text_of(points.map(p => [p]), degrees)).lines
  distance(placed[0][0], placed[far][0]) / distance(points[0], points[far])
}

test "any drawing has the pages that I'd get by leaving out what's shared" (seed: u32) {
  set_time_limit(120s)
  var rng = random.new(seed)
  (lines, degrees, count) = (doodle(edit rng), rng.below(3) * rng.below(90), rng.between(2, 30))
  wanted = by_hand(lines, 2 / square_size(lines, degrees))
  expect answer(picture_of(text_of(lines, degrees)), :ones, count)
    == answer(picture_of(text_of(wanted, degrees)), :ones, count)
}

// This doesn't ask which line keeps a stretch. The pencil can only shorten a line, and rounding to
// the page adds less than a hundredth.
test "no key is longer than its drawing, with each stretch counted once" (seed: u32) {
  set_time_limit(120s)
  var rng = random.new(seed)
  (lines, degrees, count) = (doodle(edit rng), rng.below(3) * rng.below(90), rng.between(20, 30))
  var stretches = Set<(Point, Point)>()
  for line in lines {
    for side in 1..line.size {
      for (from, to) in unit_steps(line[side - 1], line[side]) {
        stretches.extend([(from, to), (to, from)])
      }
    }
  }

  :pages(_, key_page, _) = answer(picture_of(text_of(lines, degrees)), :ones, count) else return
  key = read_sheet(key_page)
  once = stretches.keys().sum(((from, to)) => distance(from, to)) / 2 * square_size(lines, degrees)
  expect (key.drawn + key.printed).sum(((from, to)) => distance(from, to)) <= 1.01 * once
}

fn as_given(text: Str) -> Picture { page.fit(drawing.parse(text)).rounded() }

test "the longer line keeps a stretch, then the earlier, then the first pass" {
  (given, wanted) = each(
    ("30,110 30,80 50,80 50,110 30,110\n{walls}", "30,110 30,80 50,80 50,110\n{walls}"),
    (
      "0,0 7,0 7,9 0,9 0,0\n7,0 14.001,0 14,9 7,9 7,0",
      "0,0 7,0 7,9 0,9 0,0\n7,0 14.001,0 14,9 7,9",
    ),
    (
      "0,0 7,0 7,9 0,9 0,0\n7,0 14.1,0 14,9 7,9 7,0",
      "0,0 7,0\n7,9 0,9 0,0\n7,0 14.1,0 14,9 7,9 7,0",
    ),
    ("0,0 9,0 4,0 4,5", "0,0 9,0\n4,0 4,5"),
    ("0,30 90,0\n20,23.3 20,5 40,5 40,16.7 20,23.3", "0,30 90,0\n20,23.3 20,5 40,5 40,16.7"),
    ("{walls}\n40,110 40,109 41,109 41,110 40,110", "{walls}\n40,110 40,109 41,109 41,110"),
  )
  expect picture_of(given) == as_given(wanted)
}

test "a line that's given again is dropped, even if it's the longest" {
  roofs = "0,0 50,9 49,9 49,8\n99,0 50,9 51,9 51,8"
  expect picture_of("0,0 50,9 99,0\n{roofs}") == as_given(roofs)
}

// Points at equal steps along a curve, with two decimals.
fn sampled(count: Int, curve: fn(F64) -> (F64, F64)) -> List<Text> {
  List.filled_by(count + 1, i => {
    (x, y) = curve(F64(i) / F64(count))
    "{x.to_fixed(2)},{y.to_fixed(2)}"
  })
}

// The points as one line, or else as a line for each side.
fn as_lines(points: [Text], is_whole: Bool) -> Text {
  if is_whole { return points.join(" ") }
  List.filled_by(points.size - 1, i => "{points[i]} {points[i + 1]}").join("\n")
}

test "a curve that's given with the same points is drawn once" {
  count = each(8, 100, 1000, 5000)
  wave = sampled(count, t => (100 * t, 60 + 20 * (tau * t).sin()))
  middle = if each(true, false) { copy wave[count / 4..] } else { wave[..count / 2].reversed() }
  sea = "0,250 {wave.join(" ")} 100,250"
  expect picture_of("50,-40 {middle.join(" ")} 50,-40\n{sea}")
    == as_given("50,-40 {middle[0]}\n{middle[middle.size - 1]} 50,-40\n{sea}")
}

test "a shaky curve that's given with the same points is drawn once" (seed: u32) {
  var rng = random.new(seed)
  (count, shake) = (rng.between(10, 1000), 0.2 * rng.float())
  shakes = List.filled_by(count + 1, _ => (shake * rng.float(), shake * rng.float()))
  wave = sampled(count, t => {
    (across, down) = shakes[geometry.rounded(t * F64(count))]
    (100 * t + across, 60 + 20 * (tau * t).sin() + down)
  })

  part = wave[count / 4..count / 2]
  middle = if rng.chance(0.5) { copy part } else { part.reversed() }
  sea = "0,250 {wave.join(" ")} 100,250"
  kept = picture_of("50,-40 {middle.join(" ")} 50,-40\n{sea}").lines

  // The two straight sides are all that's left. Either may start along a shake of the curve.
  expect kept[..2].map(line => line.size) == [2, 2]
  expect kept[2..] == picture_of("50,-40\n{sea}").lines[1..]
}

test "a slope is drawn once, however many points and lines it's given with" {
  ramp = sampled(each(1, 70, 900), t => (90 * t, 100 - 31 * t)).join(" ") + " 90,0 0,0"
  part = as_lines(sampled(each(1, 50, 700), t => (18 + 54 * t, 93.8 - 18.6 * t)), each(true, false))
  expect picture_of("{part}\n{ramp}") == as_given(ramp)
}

// Whether the picture has every side that it was given, and no other.
fn is_unchanged(text: Str) -> Bool {
  (given, kept) = (as_given(text).lines, picture_of(text).lines)
  kept == without_repeats(given).map(index => given[index])
}

fn wheel(sides: Int, x: F64, y: F64, radius: F64) -> List<Text> {
  sampled(
    sides,
    t => (x + radius * (tau * (t + 0.25)).cos(), y + radius * (tau * (t + 0.25)).sin()),
  )
}

test "circles that only touch stay whole" {
  (sides, radius) = (each(24, 48, 100, 180, 360, 2000), each(4.0, 15.0, 45.0))
  circle = as_lines(wheel(sides, 50, 100 - radius, radius), each(true, false))
  other = each("0,100 100,100 100,0 0,0", wheel(sides, 50, 130, 30).join(" ") + "\n0,50")
  expect is_unchanged("{circle}\n{other}")
}

test "lines that cross, fork or run side by side stay as they are" {
  (points, rise) = (each(1, 37, 200, 3000), each(3.0, 10.0, 45.0, 100.0))
  (start, end) = each((-rise / 2, rise / 2), (0.0, rise), (0.2, 0.2))
  level = sampled(each(1, 150), t => (100 * t, 0.0)).join(" ")
  other = sampled(points, t => (100 * t, start + (end - start) * t)).join(" ")
  expect is_unchanged("{level}\n{other}")
}

test "a shape with round corners loses only the side that it stands on" {
  (left, right) = (wheel(72, 30, 90, 10)[..37], wheel(72, 70, 90, 10)[36..])
  (top, floor) = ((left + right).join(" "), "0,0 0,100 100,100 100,0")
  expect picture_of("{top} {left[0]}\n{floor}") == as_given("{top}\n{floor}")
}

test "no part of a hatching goes missing, though each line is within rounding of the next" {
  set_time_limit(120s)
  (count, shift) = (each(1, 20, 70, 200), each(-3.0, -2.0, -1.0, 0.0, 1.0, 1.5, 2.0, 4.0, 6.0))
  rows = List.filled_by(40, i => sampled(count, t => (shift * F64(i) + 200 * t, F64(i))).join(" "))
  text = rows.join("\n") + "\n0,2000"
  kept = picture_of(text).lines.flat_map(line => segments(line))
  expect as_given(text).lines.join([]).filter(point => not reader.is_near(point, kept, 4)) == []
}
