// A puzzle keeps the corners of its drawing, if need be by printing them.
import random
import /src/geometry
import /src/page { Picture }
import /src/protractor
import /src/reader { Sheet, is_near, missed, segments }
import /src/sequence { Sequence }
import /src/shapes { card, rocket, tree, wand }
import /src/sketches { hand_drawn, picture_of, starry }
import ./checks { bends, check, check_or_offer, samples }

test "the samples keep their corners with few dots" {
  picture = picture_of(samples[each(0..samples.size)].1.utf8_lossy())
  _ = check(picture, :ones, each(8..=20))
}

test "stars of any size keep their corners" (seed: u32, counting: Sequence) {
  set_time_limit(120s)
  var rng = random.new(seed)
  picture = picture_of(starry(edit rng))
  check_or_offer(picture, counting, rng.between(2, 80))
}

test "curved and shaky lines keep their corners" (seed: u32, counting: Sequence) {
  set_time_limit(120s)
  var rng = random.new(seed)
  picture = hand_drawn(edit rng)
  check_or_offer(picture, counting, rng.between(2, 50))
}

// This knows how many corners were meant, so it doesn't have to allow for any that the shaking
// adds.
fn check_one_dot_a_corner(seed: Int) {
  var rng = random.new(seed)
  meant = sketches.polygon(edit rng, sketches.middle, 750)
  line = sketches.Hand { stride: rng.between(5, 30), shake: 4.0, bow: 0.0 }.draw(edit rng, meant)
  key = check(Picture { page: :portrait, lines: [line] }, :ones, max(bends(meant).size, 2))
  expect missed(protractor.corners(line, 0.01), key) == []
}

test "a shaky shape needs only a dot for each real corner" (seed: u32) {
  set_time_limit(120s)
  check_one_dot_a_corner(seed)
}

test "hand-drawn lines that once lost a corner keep it" {
  set_time_limit(120s)
  for seed in [6, 66, 160, 166] { check_one_dot_a_corner(seed) }
  for seed in [138, 633, 650, 1145] {
    var rng = random.new(seed)
    picture = hand_drawn(edit rng)
    _ = check(picture, :ones, rng.between(2, 50))
  }
}

// Whether the first line has every dot, and the others are printed whole.
fn has_dots_on_first_only(picture: Picture, key: Sheet) -> Bool {
  key.dots.all(dot => is_near(dot.at, segments(picture.lines[0]), 1))
    and picture.lines[1..].all(line => line.all(point => is_near(point, key.printed, 1)))
}

test "a star that would lose a corner is printed whole" {
  (text, counting, count) = each(
    (tree, Sequence.ones, 40),
    (tree, Sequence.letters, 26),
    (tree, Sequence.fives, 40),
    (tree, Sequence.ones, 24),
    (rocket, Sequence.letters, 26),
  )
  picture = picture_of(text)
  key = check(picture, counting, count)
  expect missed(picture.lines.join([]), key) == []
  expect has_dots_on_first_only(picture, key)
}

test "a line that's cut by fine teeth is still printed whole" {
  streamer = "-55,-6 -30,-6 -29,-9 -28,-6 -27,-9 -26,-6"
  shooting_star = "{streamer} 0,-6 -6,-2 -4,-9 -10,-13 -2,-13 0,-20 2,-13 10,-13 4,-9 6,-2 0,-6"
  picture = picture_of("{tree.lines()[0]}\n{shooting_star}")
  expect has_dots_on_first_only(picture, check(picture, :ones, 40))
}

test "a larger star keeps its dots" {
  picture = picture_of(card)
  key = check(picture, :ones, 40)
  expect missed(picture.lines.join([]), key) == []
  expect key.dots.count(dot => is_near(dot.at, segments(picture.lines[1]), 1)) >= 8
}

test "a wand that's drawn in one line keeps the corners of its star" {
  picture = picture_of(wand)
  key = check(picture, :ones, each(10, 20, 33))
  expect missed(picture.lines[0], key) == []

  // The child still draws the handle, and the parts of the star that have room for dots.
  star_box = geometry.bounds(picture.lines[0][1..])
  expect key.printed.all(((_, to)) => to.y <= star_box.bottom)
  expect key.drawn.any(((from, to)) => max(from.y, to.y) <= star_box.bottom)
}
