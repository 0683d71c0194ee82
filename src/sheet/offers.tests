// The count that a refusal offers.
import random
import /src/page { Picture }
import /src/sequence { Sequence }
import /src/shapes { ring, tree, wand }
import /src/sketches { picture_of, scribble, starry }
import ./checks { check, check_or_offer, offered }

test "any drawing gives a sound puzzle, or a count that does" (seed: u32, counting: Sequence) {
  set_time_limit(120s)
  var rng = random.new(seed)
  picture = picture_of(scribble(edit rng))
  check_or_offer(picture, counting, rng.between(2, 120))
}

test "dots that only fitted on a spoiled star are refused, with a count that keeps its corners" {
  expect offered(picture_of(tree), :ones, each(78, 500)) == 72
  expect offered(picture_of(wand), :ones, each(38, 500)) == 33
}

test "dots that only fitted across a lost bend are refused" {
  var rng = random.new(4521)
  expect offered(picture_of(starry(edit rng)), :ones, 24) == 23
}

test "a sun with more corners than room for dots keeps them at the count that's offered" {
  set_time_limit(120s)
  sun = ring(108, i => if i % 2 == 0 { 85 } else { 45 })
  expect offered(Picture { page: :portrait, lines: [sun] }, :ones, 120) < 108
}

test "a small count that has no room doesn't hide the larger ones that keep every corner" {
  picture = picture_of("""
    0,180 0.24,10 -4.13,2.52 -8.78,-4.79 -0.11,-4.84 8.54,-5.2 4.25,2.32 0.24,10
    52.97,68.86 49.48,58.78 39.98,63.63 46.96,55.57 38.01,49.77 48.48,51.79 49.03,41.14 52.52,51.22 62.02,46.37 55.04,54.43 63.99,60.23 53.52,58.21 52.97,68.86
    93.71,-5.28 84.96,4.01 96.82,8.74 84.14,10.24 90.19,21.48 79.51,14.48 76.91,26.98 73.24,14.76 63.22,22.66 68.26,10.93 55.5,10.54 66.9,4.8 57.37,-3.7 69.8,-0.77 67.96,-13.4 75.6,-3.17 82.32,-14.03 81.59,-1.28 93.71,-5.28
    9.43,-12.55 18.95,-12.7 16.2,-21.82 23.04,-15.19 27.55,-23.57 27.7,-14.05 36.82,-16.8 30.19,-9.96 38.57,-5.45 29.05,-5.3 31.8,3.82 24.96,-2.81 20.45,5.57 20.3,-3.95 11.18,-1.2 17.81,-8.04 9.43,-12.55
    """)
  expect offered(picture, :letters, 300) >= 18
}

test "a few counts that have no room don't hide many more that do" {
  set_time_limit(120s)
  var rng = random.new(6190)
  picture = picture_of(starry(edit rng))
  _ = check(picture, :letters, 16)
  expect offered(picture, :letters, 81) == 44

  // These lines are so close that the inner ones have room only at their ends, two dots at a time.
  stripes = picture_of("""
    -50.12,62.35 50.12,-62.35
    -46.49,65.27 53.75,-59.44
    -42.86,68.19 57.38,-56.52
    -39.22,71.11 61.01,-53.60
    -35.59,74.03 64.65,-50.68
    -31.96,76.95 68.28,-47.76
    -28.33,79.87 71.91,-44.84
    -24.70,82.79 75.54,-41.92
    -21.07,85.71 79.17,-39.00
    -17.43,88.63 82.80,-36.08
    """)
  expect offered(stripes, :ones, 9) == 8
}
