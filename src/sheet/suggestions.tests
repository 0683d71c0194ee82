// The count that a warning suggests.
import random
import /src/likeness { strays }
import /src/maker
import /src/page { Picture }
import /src/sequence { Sequence }
import /src/shapes { ring }
import /src/sketches { Manner, any_picture }
import ./checks { check, keeps_shape, suggested }

test "a count is suggested if the shape is lost and would be kept with the most that fit" (
  seed: u32,
  manner: Manner,
  counting: Sequence,
) {
  set_time_limit(120s)
  var rng = random.new(seed)
  picture = any_picture(edit rng, manner)
  count = rng.between(2, 12)
  better = suggested(picture, counting, count) catch _ { return }
  if keeps_shape(picture, counting, count) { return }
  most = maker.make(picture, counting, 1000).stops.size catch e { e.placed }
  if most > count and keeps_shape(picture, counting, most) { expect better is not none }
}

test "a curve with no corners is warned of until the pencil is within 6 mm of it" {
  circle_page = Picture { page: :portrait, lines: [ring(360, _ => 80)] }
  expect suggested(circle_page, :ones, each(2..=9)) == 10
  expect strays(circle_page.lines, check(circle_page, :ones, 9), 60) != []
  expect suggested(circle_page, :ones, 10) is none
}

test "a sun with more corners than room for dots is given a count that keeps them" {
  set_time_limit(120s)
  sun = ring(108, i => if i % 2 == 0 { 85 } else { 45 })
  expect suggested(Picture { page: :portrait, lines: [sun] }, :ones, 20) is not none
}
