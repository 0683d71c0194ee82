// A start changes only the labels.
import random
import /src/maker
import /src/page { Picture }
import /src/puzzle { DotCount }
import /src/reader { Sheet, read_sheet }
import /src/sequence { Sequence, Start }
import /src/sketches { Manner, any_picture, picture_of }
import /src/svg
import ./checks { answer, check, expected_label, keeps_shape, samples, suggested }

// Checks the puzzle from this start, and that only its labels aren't the usual ones.
fn check_start(picture: Picture, counting: Sequence, count: DotCount, start: Start) {
  key = check(picture, counting, count, start)
  usual_puzzle = maker.make(picture, counting, count) catch _ { panic("the usual labels fit too") }
  usual = read_sheet(svg.key_page(usual_puzzle))
  expect key == Sheet { ..usual, words: key.words, instructions: key.instructions }
  expect key.instructions[1..] == usual.instructions[1..]
}

fn any_numbers(edit rng: random.Rng) -> Sequence { [Sequence.ones, :twos, :fives][rng.below(3)] }

// Labels of each length are about as likely.
fn any_start(edit rng: random.Rng) -> Start {
  [0, rng.between(0, 99), rng.between(100, 999), 1000][rng.below(4)]
}

test "any start gives the same puzzle with sound labels, or a count that does" (
  seed: u32,
  manner: Manner,
) {
  set_time_limit(120s)
  var rng = random.new(seed)
  picture = any_picture(edit rng, manner)
  (counting, count, start) = (any_numbers(edit rng), rng.between(2, 60), any_start(edit rng))
  check_start(picture, counting, count, start) catch e {
    expect e.placed < count

    // Only longer labels can cost a puzzle that I'd get without a start.
    if expected_label(counting, count - 1, start).size
        <= expected_label(counting, count - 1, none).size {
      expect maker.make(picture, counting, count) fails maker.NoRoom { .. }
    }

    if e.placed > 0 { check_start(picture, counting, e.placed, start) }
  }
}

test "the usual first number is the same as no start" (seed: u32, manner: Manner) {
  set_time_limit(120s)
  var rng = random.new(seed)
  picture = any_picture(edit rng, manner)
  (counting, count) = (any_numbers(edit rng), rng.between(2, 60))
  first = Start.of(counting.step else panic("numbers have a step"))
  expect answer(picture, counting, count, first) == answer(picture, counting, count)
}

test "a start with shorter labels doesn't move the dots" {
  picture = picture_of(samples[each(0..samples.size)].1.utf8_lossy())
  check_start(picture, :fives, 20, 0)
}

test "each sample keeps its forty dots with labels of three digits" {
  picture = picture_of(samples[each(0..samples.size)].1.utf8_lossy())
  check_start(picture, :ones, 40, each(81, 960))
}

test "a count that's suggested has room for the labels from my start" (seed: u32, manner: Manner) {
  set_time_limit(120s)
  var rng = random.new(seed)
  picture = any_picture(edit rng, manner)
  (counting, count, start) = (any_numbers(edit rng), rng.between(2, 12), any_start(edit rng))
  _ = suggested(picture, counting, count, start) catch _ { return }
}

test "the usual suggestion isn't made if my labels are too long for it" {
  var rng = random.new(103)
  picture = any_picture(edit rng, :scribbled)
  expect suggested(picture, :ones, 5) == 7
  expect suggested(picture, :ones, 5, 101) == 12
}

test "if my labels fit no count that keeps the corners, one that's warned of is offered" {
  var rng = random.new(83)
  picture = any_picture(edit rng, :stars)
  expect keeps_shape(picture, :ones, 24)
  expect maker.make(picture, :ones, 24, 101) fails maker.NoRoom { placed: 10 }
  check_start(picture, :ones, 10, 101)
  expect maker.warning(picture, maker.make(picture, :ones, 10, 101))
    == maker.Warning { better: none }
}
