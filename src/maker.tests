import random
import ./drawing
import ./geometry { Point, distance }
import ./shapes { at, line, ring }
import ./sketches { drawn_once, scribble }

fn made(lines: List<List<Point>>, count: DotCount) -> Puzzle {
  make(drawn_once(Picture { page: :portrait, lines }), :ones, count)
}

fn dots(puzzle: Puzzle) -> List<Point> { puzzle.stops.map(stop => stop.at) }
fn lifts(puzzle: Puzzle) -> Int { puzzle.stops.count(stop => stop.pencil == :lifts) }

test "every corner of a star gets a dot, with just enough dots or with more" {
  star = ring(10, i => if i % 2 == 0 { 80 } else { 35 })
  expect Set.of(dots(made([star], each(10, 11, 40)))).has_all(Set.of(star))
}

test "every corner of a regular polygon gets a dot" {
  sides = each(3..=12)
  polygon = ring(sides, _ => 80)
  expect Set.of(dots(made([polygon], sides))) == Set.of(polygon)
}

test "dots go to a bend before a long straight part" {
  hook = line([(30, 130)])
    + ring(360, _ => 30)[90..271].reversed().map(p => Point { x: 2600 - p.x, y: p.y + 300 })
  expect dots(made([hook], 8)).count(dot => dot.x >= 1400) == 7
}

test "spare dots split the longest jumps" {
  expect dots(made([line([(20, 20), (180, 20), (180, 50)])], 6))
    == line([(20, 20), (60, 20), (100, 20), (140, 20), (180, 20), (180, 50)])
}

test "a loop's shortest side is printed" {
  puzzle = made([line([(20, 20), (180, 20), (110, 120), (90, 120), (20, 20)])], 4)
  expect dots(puzzle) == line([(90, 120), (20, 20), (180, 20), (110, 120)])
  expect puzzle.printed.map(side => (side[0], side[side.size - 1])) == [(at(110, 120), at(90, 120))]
}

test "a line that ends at another line's dot has its last few millimeters printed" {
  puzzle = made([line([(20, 80), (100, 20), (180, 80)]), line([(100, 20), (100, 120)])], 5)
  expect Set.of(dots(puzzle))
    == Set.of(line([(20, 80), (100, 20), (180, 80), (100, 26), (100, 120)]))
  expect puzzle.printed.map(stub => (stub[0], stub[stub.size - 1])) == [(at(100, 20), at(100, 26))]
}

test "a smaller line is printed until there are enough dots for it" {
  lines = [ring(4, _ => 80), ring(6, _ => 30)]
  expect lifts(made(lines, 9)) == 1 and made(lines, 9).printed.any(whole => whole.size > 180)
  expect lifts(made(lines, 10)) == 2
}

test "a tiny detail gets no dots, even when there's no other room" {
  lines = [line([(20, 20), (40, 20)]), line([(100, 100), (115, 100), (115, 115)])]
  expect made(lines, 3).printed == [lines[1]]
  expect made(lines, 5) fails NoRoom { placed: 4 }
}

test "the count that's reported works, and one more doesn't" {
  lines = [ring(60, _ => 30), line([(20, 20), (90, 30)])]
  var placed = 0
  _ = made(lines, each(60, 1000, Int.max_value())) catch e { placed = e.placed }
  expect placed >= 20 and made(lines, placed).stops.size == placed
  expect made(lines, placed + 1) fails NoRoom { .. }
}

test "a circle that's given as many short lines is one run" {
  circle = ring(90, _ => 70)
  expect lifts(made(List.filled_by(90, i => copy circle[i..i + 2]), 20)) == 1
}

test "around a circle, each jump is about as long as the next" {
  jumps = made([ring(360, _ => 80)], each(7, 12, 23, 40)).jumps().map(((a, b)) => distance(a, b))
  for i in 1..jumps.size {
    expect max(jumps[i], jumps[i - 1]) < 1.35 * min(jumps[i], jumps[i - 1])
  }
}

test "dots are spread evenly along a straight side, to the millimeter" {
  jumps = made([line([(20, 20), (170, 20)])], 4).jumps()
  expect jumps.all(((a, b)) => 490 <= distance(a, b) <= 510)
}

test "a corner that two lines share is printed for the second, with a lift" {
  diamond = line([(100, 20), (180, 100), (100, 180), (20, 100), (100, 20)])
  puzzle = made([diamond, line([(60, 250), (100, 180), (140, 250)])], 8)
  expect lifts(puzzle) == 3
  expect puzzle.printed.any(bend => bend.size < 30 and bend[1..bend.size - 1].has(at(100, 180)))
}

test "straight sides share the spare dots by their lengths" {
  placed = dots(made([line([(20, 20), (170, 20), (170, 110)])], 17))
  expect placed.count(dot => dot.y == 200) == 11
}

test "little is printed of a house that's drawn in one stroke" {
  house = line([
    (30, 240),
    (30, 110),
    (100, 20),
    (170, 110),
    (30, 110),
    (170, 240),
    (170, 110),
    (30, 240),
    (170, 240),
  ])
  expect made([house], each(20, 40)).printed.all(part => geometry.length(part) < 250)
}

test "a V with two dots has one side printed" {
  puzzle = made([line([(20, 20), (100, 200), (140, 100)])], 2)
  expect dots(puzzle) == line([(20, 20), (100, 200)])
  expect puzzle.printed.map(side => (side[0], side[side.size - 1]))
    == [(at(100, 200), at(140, 100))]
}

test "with too few dots for its corners, the longest line is simplified and not printed" {
  zigzag = line([(20, 20), (40, 200), (60, 20), (80, 200), (100, 20), (120, 200)])
  expect made([zigzag], each(2, 3)).printed.is_empty()
  expect not made([zigzag], each(4, 5)).printed.is_empty()
}

test "fine teeth count toward the longest line, so a star beside it loses no corner" {
  teeth = line(List.filled_by(30, i => (40 + 2 * i, 230 + 5 * (i % 2))))
  saw = [at(20, 250)] + teeth + [at(190, 230)]
  star = ring(10, i => if i % 2 == 0 { 30 } else { 13 })
  expect geometry.length(saw) > geometry.length(star)
  puzzle = made([star, saw], 6)
  expect dots(puzzle).all(dot => dot.y >= 2300)
  expect puzzle.printed.any(whole => Set.of(whole).has_all(Set.of(star)))
}

test "no dots are offered only when the lines leave no room for two labels" {
  hatching = List.filled_by(64, i => line([(8, 8 + 4 * i), (202, 8 + 4 * i)]))
  expect made(hatching, each(2, 40)) fails NoRoom { placed: 0 }
  expect made([line([(20, 20), (36, 20)])], 40) fails NoRoom { placed: 3 }
}

test "a shape that's given again is drawn once, from any corner or side by side" {
  square = line([(20, 20), (180, 20), (180, 180), (20, 180), (20, 20)])
  sides = List.filled_by(4, i => copy square[i..i + 2])
  lines = each([square, square[2..] + square[1..3]], [square] + sides, sides + [square])
  expect made(lines, 40).jumps() == made([square], 40).jumps()
}

test "a circle that's given as lines too short to see isn't printed" {
  circle = ring(8000, _ => 70)
  pieces = List.filled_by(8000, i => {
    if circle[i] == circle[i + 1] { copy circle[i..i + 1] } else { copy circle[i..i + 2] }
  })

  expect made(pieces, 20).printed.size == 1
}

// Any part of a line, from one point to all of it, either way around. On a loop it may start
// anywhere.
fn part_of(edit rng: random.Rng, whole: [Point]) -> List<Point> {
  is_loop = whole[0] == whole[whole.size - 1]
  path = if is_loop { whole + whole[1..] } else { copy whole }
  size = rng.between(1, whole.size)
  from = rng.between(0, path.size - size)
  if rng.chance(0.5) { copy path[from..from + size] } else { path[from..from + size].reversed() }
}

fn outcome(picture: Picture, count: DotCount) -> (List<(Point, Point)>, List<List<Point>>)? {
  puzzle = make(drawn_once(picture), :ones, count) catch _ { return none }
  (puzzle.jumps(), puzzle.printed)
}

test "giving parts of a drawing again doesn't change its puzzle" (seed: u32) {
  set_time_limit(120s)
  var rng = random.new(seed)
  picture = page.fit(drawing.parse(scribble(edit rng))).rounded()
  var lines = picture.lines
  for whole in picture.lines {
    for _ in 0..3 { lines.push(part_of(edit rng, whole)) }
  }

  count = rng.between(2, 30)
  expect outcome(Picture { ..picture, lines }, count) == outcome(picture, count)
}

test "fine teeth are printed, even at the farthest tip of a closed shape" {
  teeth = line([(96, 21), (99, 25), (102, 20), (105, 25), (108, 21)])
  leaf = line([(80, 150), (93, 28)]) + teeth + line([(111, 28), (124, 150), (102, 200), (80, 150)])
  expect made([leaf], 20).printed.any(part => Set.of(part).has_all(Set.of(teeth)))
}
