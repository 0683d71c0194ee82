// The key stays close to the curves and bends of its drawing.
import random
import /src/geometry { distance }
import /src/likeness { dots_by_hand, strays }
import /src/maker
import /src/page { Picture }
import /src/reader { is_near }
import /src/sequence { Sequence }
import /src/shapes { circle }
import /src/sketches { Manner, any_picture, blob, hand_drawn, picture_of, rosette, starry }
import ./checks { check, check_or_offer, samples }

test "each sample's key stays within 6 mm of its drawing" {
  picture = picture_of(samples[each(0..samples.size)].1.utf8_lossy())
  key = check(picture, each(Sequence.all), 40)
  inked = key.printed + key.drawn
  for line in picture.lines { expect line.all(point => is_near(point, inked, 60)) }
}

// Half as many dots again as it takes to follow the drawing within 2 mm.
fn ample_dots(picture: Picture) -> Int { dots_by_hand(picture.lines) * 3 / 2 }

test "with ample dots, the child draws nearly all of a curve, within 3 mm" (seed: u32) {
  set_time_limit(120s)
  var rng = random.new(seed)
  picture = blob(edit rng)
  key = check(picture, :ones, ample_dots(picture))
  expect strays(picture.lines, key, 30) == []
  printed = key.printed.sum(((from, to)) => distance(from, to))
  expect printed < geometry.length(picture.lines[0]) / 8
}

test "with ample dots, any key stays within 6 mm" (seed: u32, manner: Manner, counting: Sequence) {
  set_time_limit(120s)
  var rng = random.new(seed)
  picture = any_picture(edit rng, manner)
  key = check(picture, counting, ample_dots(picture)) catch _ { return }
  expect strays(picture.lines, key, 60) == []
}

test "a smaller line whose bend has no room for a dot is printed whole" {
  (seed, count) = each((197, 33), (449, 25), (497, 30))
  var rng = random.new(seed)
  picture = hand_drawn(edit rng)
  key = check(picture, :ones, count)
  expect strays(picture.lines, key, 30) == []
  expect picture.lines[1].all(point => is_near(point, key.printed, 1))
}

// No corner counts as lost here, since another line passes close to each.
test "a bend of the longest line that has no room for a dot is printed" {
  (seed, count) = each((109, 27), (1615, 28), (4521, 16), (1527, 37))
  var rng = random.new(seed)
  picture = picture_of(starry(edit rng))
  expect strays(picture.lines, check(picture, :ones, count), 60) == []
}

test "the last few dots don't turn a caterpillar's circle into a half moon" {
  picture = picture_of(List.filled_by(8, i => circle(20 * i, 6 * (i % 2), 10)).join(""))
  (counting, count) = each((Sequence.ones, 40), (Sequence.letters, 26))
  expect strays(picture.lines, check(picture, counting, count), 60) == []
}

test "a flower doesn't lose its petals to the few dots that a longer line leaves" {
  picture = rosette(7, 200)
  count = maker.make(picture, :ones, 14).stops.size catch e { e.placed }
  expect strays(picture.lines[1..], check(picture, :ones, count), 60) == []
}

test "a line that gets the dots that a longer one has no room for keeps its shape" (seed: u32) {
  set_time_limit(120s)
  var rng = random.new(seed)
  picture = rosette(rng.between(0, 8), rng.between(170, 300))
  check_or_offer(picture, :ones, rng.between(2, 30))
}
