// Checks the rules in NOTES.md on the finished SVG text, as a reader of the page would.
import random
import ./board { Board }
import ./geometry { Point, distance }
import ./ink { Ink }
import ./joining
import ./likeness { Differences, check_loss, dots_by_hand, strays }
import ./loss { Original }
import ./maker
import ./page { Picture }
import ./protractor
import ./puzzle { DotCount }
import ./reader { Sheet, is_near, missed, read_sheet, recount, segments }
import ./sequence { Sequence, Start }
import ./shapes { card, circle, ring, rocket, tree, wand }
import ./sketches { blob, hand_drawn, pebbles, picture_of, rosette, scribble, starry }
import ./svg

fn expected_label(counting: Sequence, position: Int, start: Start?) -> Text {
  alphabet = "ABCDEFGHIJKLMNOPQRSTUVWXYZ".char_list()
  match counting {
    :ones => "{position + (start else 1)}"
    :twos => "{2 * position + (start else 2)}"
    :fives => "{5 * position + (start else 5)}"
    :letters if position < 26 => "{alphabet[position]}"
    :letters => "{alphabet[position / 26 - 1]}{alphabet[position % 26]}"
  }
}

// Each point of a line that has a side before and after it, with the far ends of those sides.
fn bends(line: [Point]) -> List<(Point, Point, Point)> {
  path = if line.size > 2 and line[0] == line[line.size - 1] { line + [line[1]] } else { copy line }
  List.filled_by(max(path.size - 2, 0), i => (path[i], path[i + 1], path[i + 2]))
}

// The bends that anyone would call corners: 30 degrees or more, between sides of at least 5 mm.
fn plain_corners(line: [Point]) -> List<Point> {
  bends(line).filter_map(((before, at, after)) => {
    is_plain = min(distance(before, at), distance(at, after)) >= 50
      and geometry.cosine(at, before, after) >= -0.866
    if is_plain { at } else { none }
  })
}

// The most dots that a line's corners can need. Those within 3 mm of one place can have only one.
fn dots_for_corners(line: [Point]) -> Int {
  var places = List<Point>()
  for corner in protractor.corners(line, -0.01) {
    if places.all(place => distance(place, corner) >= 30) { places.push(corner) }
  }

  places.size
}

fn whole_lines(picture: Picture) -> List<List<Point>> { joining.join(picture.lines) }

// If `count` is a dot for each corner of the longest line, no line may lose a corner.
fn check_corners(picture: Picture, count: Int, key: Sheet) {
  lines = whole_lines(picture)
  longest = lines.max_by(line => geometry.length(line)) else panic("a picture has lines")
  if count >= dots_for_corners(longest) {
    corners = lines.flat_map(line => plain_corners(line) + protractor.corners(line, 0.01))
    expect missed(corners, key) == []
  }
}

// However few the dots, only the longest line that has any may be missed by over 6 mm.
fn check_smaller_lines(picture: Picture, key: Sheet) {
  lines = whole_lines(picture).sorted_by(line => -geometry.length(line))
  first = lines.find_where(line => key.dots.any(dot => is_near(dot.at, segments(line), 10)))
    else panic("the dots are on a line")
  smaller = lines.filter(line => geometry.length(line) < geometry.length(lines[first]))
  expect strays(smaller, key, 60) == []
}

// All of each label is nearest to its own dot, on the page, and clear of all other ink.
fn check_labels(picture: Picture, sheet: Sheet) {
  lines = sheet.printed + picture.lines.flat_map(line => segments(line))
  boxes = sheet.words.map(word => word.box())
  for i, box in boxes {
    own = sheet.dots[i].at
    for corner in reader.corners(box) {
      expect sheet.dots.count(other => distance(corner, other.at) <= distance(corner, own)) == 1
      expect 80 <= corner.x <= picture.page.width - 80
        and 80 <= corner.y <= picture.page.height - 260
    }

    expect lines.filter(((from, to)) => reader.comes_near(box, from, to, 2.5)) == []
    expect sheet.dots.filter(dot => reader.distance_to_box(dot.at, box) <= dot.reach) == []

    // Two labels that are less than 1 mm apart would read as one.
    expect boxes.filter(other => reader.gap_between(box, other) < 10) == [box]
  }
}

fn expected_instructions(key: Sheet, counting: Sequence, title: Str) -> List<Text> {
  how = if counting == :letters { "Follow the alphabet." } else { "Count by {counting.name}." }
  [
    "Join the dots from {key.words[0].text} to {key.words[key.words.size - 1].text}. {how}",
    "{title} ({recount(key).grade})",
    "Put your pencil down here.",
    "Lift your pencil here.",
  ]
}

// Returns the key.
fn check(picture: Picture, counting: Sequence, count: DotCount, start: Start? = none) -> Sheet {
  made = maker.make(picture, counting, count, start)
  sheet = read_sheet(svg.puzzle_page(made))
  key = read_sheet(svg.key_page(made))
  expect key.instructions == expected_instructions(key, counting, "Key")
  expect sheet
    == Sheet { ..key, drawn: [], instructions: expected_instructions(key, counting, "Dot to dot") }
  expect sheet.dots.size == count and sheet.words.size == count

  lines = picture.lines.flat_map(line => segments(line))
  var joined = List<(Point, Point)>()
  for i, dot in sheet.dots {
    expect sheet.words[i].text == expected_label(counting, i, start)
    expect is_near(dot.at, lines, 10)
    expect sheet.dots.count(other => distance(other.at, dot.at) < 60) == 1
    expect dot.has_ring == (i == 0 or sheet.dots[i - 1].is_star)
    if not dot.is_star { joined.push((dot.at, sheet.dots[i + 1].at)) }
  }

  expect key.drawn == joined
  check_labels(picture, sheet)
  check_corners(picture, count, key)
  check_smaller_lines(picture, key)
  check_loss(picture, key, Original(picture).is_lost_in(made))
  expect likeness.differences(whole_lines(picture), key) == Differences {}
  key
}

const samples: [(Str, [u8])] = embed "../examples/"

test "each sample's key stays within 6 mm of its drawing" {
  picture = picture_of(samples[each(0..samples.size)].1.utf8_lossy())
  key = check(picture, each(Sequence.all), 40)
  inked = key.printed + key.drawn
  for line in picture.lines { expect line.all(point => is_near(point, inked, 60)) }
}

// Whether this many dots are refused, or else make a key that has lost a corner.
fn is_no_use(picture: Picture, counting: Sequence, count: DotCount) -> Bool {
  made = maker.make(picture, counting, count) catch _ { return true }
  corners = whole_lines(picture).flat_map(line => protractor.corners(line, -0.01))
  missed(corners, read_sheet(svg.key_page(made))) != []
}

// Checks the puzzle, or else the one with the count that's offered instead.
fn check_or_offer(picture: Picture, counting: Sequence, count: DotCount) {
  _ = check(picture, counting, count) catch e {
    expect e.placed < count

    // These drawings all have room for labels, so only one that's all tiny details can have no
    // dots.
    expect (e.placed == 0) == whole_lines(picture).all(line => geometry.extent(line) <= 150)
    if e.placed == 0 { return }
    key = check(picture, counting, e.placed)

    // The count that I asked for is what has to be enough, not the one that I'm offered.
    check_corners(picture, count, key)

    // The offer needn't be the most that fit, but half as many again mustn't.
    more = e.placed + e.placed / 2 + 2
    if more < count { expect is_no_use(picture, counting, more) }
    return
  }
}

test "any drawing gives a sound puzzle, or a count that does" (seed: u32, counting: Sequence) {
  set_time_limit(120s)
  var rng = random.new(seed)
  picture = picture_of(scribble(edit rng))
  check_or_offer(picture, counting, rng.between(2, 120))
}

test "stars of any size keep their corners" (seed: u32, counting: Sequence) {
  set_time_limit(120s)
  var rng = random.new(seed)
  picture = picture_of(starry(edit rng))
  check_or_offer(picture, counting, rng.between(2, 80))
}

test "curved and shaky lines keep their corners" (seed: u32, counting: Sequence) {
  set_time_limit(120s)
  var rng = random.new(seed)
  picture = hand_drawn(edit rng)
  check_or_offer(picture, counting, rng.between(2, 50))
}

// This knows how many corners were meant, so it doesn't have to allow for any that the shaking
// adds.
fn check_one_dot_a_corner(seed: Int) {
  var rng = random.new(seed)
  meant = sketches.polygon(edit rng, sketches.middle, 750)
  line = sketches.Hand { stride: rng.between(5, 30), shake: 4.0, bow: 0.0 }.draw(edit rng, meant)
  key = check(Picture { page: :portrait, lines: [line] }, :ones, max(bends(meant).size, 2))
  expect missed(protractor.corners(line, 0.01), key) == []
}

test "a shaky shape needs only a dot for each real corner" (seed: u32) {
  set_time_limit(120s)
  check_one_dot_a_corner(seed)
}

test "hand-drawn lines that once lost a corner keep it" {
  set_time_limit(120s)
  for seed in [6, 66, 160, 166] { check_one_dot_a_corner(seed) }
  for seed in [138, 633, 650, 1145] {
    var rng = random.new(seed)
    picture = hand_drawn(edit rng)
    _ = check(picture, :ones, rng.between(2, 50))
  }
}

// Half as many dots again as it takes to follow the drawing within 2 mm.
fn ample_dots(picture: Picture) -> Int { dots_by_hand(picture.lines) * 3 / 2 }

test "with ample dots, the child draws nearly all of a curve, within 3 mm" (seed: u32) {
  set_time_limit(120s)
  var rng = random.new(seed)
  picture = blob(edit rng)
  key = check(picture, :ones, ample_dots(picture))
  expect strays(picture.lines, key, 30) == []
  printed = key.printed.sum(((from, to)) => distance(from, to))
  expect printed < geometry.length(picture.lines[0]) / 8
}

type Style = by_hand | scribbled | stars

fn any_picture(edit rng: random.Rng, style: Style) -> Picture {
  match style {
    :by_hand => hand_drawn(edit rng)
    :scribbled => picture_of(scribble(edit rng))
    :stars => picture_of(starry(edit rng))
  }
}

test "with ample dots, any key stays within 6 mm" (seed: u32, style: Style, counting: Sequence) {
  set_time_limit(120s)
  var rng = random.new(seed)
  picture = any_picture(edit rng, style)
  key = check(picture, counting, ample_dots(picture)) catch _ { return }
  expect strays(picture.lines, key, 60) == []
}

test "a smaller line whose bend has no room for a dot is printed whole" {
  (seed, count) = each((197, 33), (449, 25), (497, 30))
  var rng = random.new(seed)
  picture = hand_drawn(edit rng)
  key = check(picture, :ones, count)
  expect strays(picture.lines, key, 30) == []
  expect picture.lines[1].all(point => is_near(point, key.printed, 1))
}

// No corner counts as lost here, since another line passes close to each.
test "a bend of the longest line that has no room for a dot is printed" {
  (seed, count) = each((109, 27), (1615, 28), (4521, 16), (1527, 37))
  var rng = random.new(seed)
  picture = picture_of(starry(edit rng))
  expect strays(picture.lines, check(picture, :ones, count), 60) == []
}

test "the samples keep their corners with few dots" {
  picture = picture_of(samples[each(0..samples.size)].1.utf8_lossy())
  _ = check(picture, :ones, each(8..=20))
}

// Whether the first line has every dot, and the others are printed whole.
fn has_dots_on_first_only(picture: Picture, key: Sheet) -> Bool {
  key.dots.all(dot => is_near(dot.at, segments(picture.lines[0]), 1))
    and picture.lines[1..].all(line => line.all(point => is_near(point, key.printed, 1)))
}

test "a star that would lose a corner is printed whole" {
  (text, counting, count) = each(
    (tree, Sequence.ones, 40),
    (tree, Sequence.letters, 26),
    (tree, Sequence.fives, 40),
    (tree, Sequence.ones, 24),
    (rocket, Sequence.letters, 26),
  )
  picture = picture_of(text)
  key = check(picture, counting, count)
  expect missed(picture.lines.join([]), key) == []
  expect has_dots_on_first_only(picture, key)
}

test "a line that's cut by fine teeth is still printed whole" {
  streamer = "-55,-6 -30,-6 -29,-9 -28,-6 -27,-9 -26,-6"
  shooting_star = "{streamer} 0,-6 -6,-2 -4,-9 -10,-13 -2,-13 0,-20 2,-13 10,-13 4,-9 6,-2 0,-6"
  picture = picture_of("{tree.lines()[0]}\n{shooting_star}")
  expect has_dots_on_first_only(picture, check(picture, :ones, 40))
}

test "a larger star keeps its dots" {
  picture = picture_of(card)
  key = check(picture, :ones, 40)
  expect missed(picture.lines.join([]), key) == []
  expect key.dots.count(dot => is_near(dot.at, segments(picture.lines[1]), 1)) >= 8
}

test "a wand that's drawn in one line keeps the corners of its star" {
  picture = picture_of(wand)
  key = check(picture, :ones, each(10, 20, 33))
  expect missed(picture.lines[0], key) == []

  // The child still draws the handle, and the parts of the star that have room for dots.
  star_box = geometry.bounds(picture.lines[0][1..])
  expect key.printed.all(((_, to)) => to.y <= star_box.bottom)
  expect key.drawn.any(((from, to)) => max(from.y, to.y) <= star_box.bottom)
}

// The count that's offered when `count` is refused, whose key has to have every corner.
fn offered(picture: Picture, counting: Sequence, count: DotCount) -> Int {
  _ = maker.make(picture, counting, count) catch e {
    expect missed(picture.lines.join([]), check(picture, counting, e.placed)) == []
    return e.placed
  }

  panic("the dots fit")
}

test "dots that only fitted on a spoiled star are refused, with a count that keeps its corners" {
  expect offered(picture_of(tree), :ones, each(78, 500)) == 72
  expect offered(picture_of(wand), :ones, each(38, 500)) == 33
}

test "dots that only fitted across a lost bend are refused" {
  var rng = random.new(4521)
  expect offered(picture_of(starry(edit rng)), :ones, 24) == 23
}

test "a sun with more corners than room for dots keeps them at the count that's offered" {
  set_time_limit(120s)
  sun = ring(108, i => if i % 2 == 0 { 85 } else { 45 })
  expect offered(Picture { page: :portrait, lines: [sun] }, :ones, 120) < 108
}

test "a small count that has no room doesn't hide the larger ones that keep every corner" {
  picture = picture_of("""
    0,180 0.24,10 -4.13,2.52 -8.78,-4.79 -0.11,-4.84 8.54,-5.2 4.25,2.32 0.24,10
    52.97,68.86 49.48,58.78 39.98,63.63 46.96,55.57 38.01,49.77 48.48,51.79 49.03,41.14 52.52,51.22 62.02,46.37 55.04,54.43 63.99,60.23 53.52,58.21 52.97,68.86
    93.71,-5.28 84.96,4.01 96.82,8.74 84.14,10.24 90.19,21.48 79.51,14.48 76.91,26.98 73.24,14.76 63.22,22.66 68.26,10.93 55.5,10.54 66.9,4.8 57.37,-3.7 69.8,-0.77 67.96,-13.4 75.6,-3.17 82.32,-14.03 81.59,-1.28 93.71,-5.28
    9.43,-12.55 18.95,-12.7 16.2,-21.82 23.04,-15.19 27.55,-23.57 27.7,-14.05 36.82,-16.8 30.19,-9.96 38.57,-5.45 29.05,-5.3 31.8,3.82 24.96,-2.81 20.45,5.57 20.3,-3.95 11.18,-1.2 17.81,-8.04 9.43,-12.55
    """)
  expect offered(picture, :letters, 300) >= 18
}

test "a few counts that have no room don't hide many more that do" {
  set_time_limit(120s)
  var rng = random.new(6190)
  picture = picture_of(starry(edit rng))
  _ = check(picture, :letters, 16)
  expect offered(picture, :letters, 81) == 44

  // These lines are so close that the inner ones have room only at their ends, two dots at a time.
  stripes = picture_of("""
    -50.12,62.35 50.12,-62.35
    -46.49,65.27 53.75,-59.44
    -42.86,68.19 57.38,-56.52
    -39.22,71.11 61.01,-53.60
    -35.59,74.03 64.65,-50.68
    -31.96,76.95 68.28,-47.76
    -28.33,79.87 71.91,-44.84
    -24.70,82.79 75.54,-41.92
    -21.07,85.71 79.17,-39.00
    -17.43,88.63 82.80,-36.08
    """)
  expect offered(stripes, :ones, 9) == 8
}

test "a page of thirty circles takes forty dots, and any count near it" {
  text = List.filled_by(30, i => circle(25 * (i / 6), 25 * (i % 6), 10)).join("")
  _ = check(picture_of(text), :ones, each(36..=46))
}

test "the last few dots don't turn a caterpillar's circle into a half moon" {
  picture = picture_of(List.filled_by(8, i => circle(20 * i, 6 * (i % 2), 10)).join(""))
  (counting, count) = each((Sequence.ones, 40), (Sequence.letters, 26))
  expect strays(picture.lines, check(picture, counting, count), 60) == []
}

// Ten counts in a row leave every number of dots for the last shape.
test "small shapes take any count that they have room for, and keep their likeness" (seed: u32) {
  set_time_limit(120s)
  var rng = random.new(seed)
  picture = pebbles(edit rng)
  least = rng.between(8, 40)
  for count in least..least + 10 {
    key = read_sheet(svg.key_page(maker.make(picture, :ones, count)))
    expect strays(picture.lines, key, 60) == []
  }
}

test "a flower doesn't lose its petals to the few dots that a longer line leaves" {
  picture = rosette(7, 200)
  count = maker.make(picture, :ones, 14).stops.size catch e { e.placed }
  expect strays(picture.lines[1..], check(picture, :ones, count), 60) == []
}

test "a line that gets the dots that a longer one has no room for keeps its shape" (seed: u32) {
  set_time_limit(120s)
  var rng = random.new(seed)
  picture = rosette(rng.between(0, 8), rng.between(170, 300))
  check_or_offer(picture, :ones, rng.between(2, 30))
}

// The count that the warning suggests, which has to keep the shape where one fewer doesn't.
fn suggested(picture: Picture, counting: Sequence, count: DotCount, start: Start? = none) -> Int? {
  made = maker.make(picture, counting, count, start)
  warning = maker.warning(picture, made)
  check_loss(picture, read_sheet(svg.key_page(made)), warning is not none)
  better = try warning?.better
  expect better > count and keeps_shape(picture, counting, better, start)
  expect not keeps_shape(picture, counting, better - 1, start)
  _ = check(picture, counting, better, start)
  better
}

fn keeps_shape(
  picture: Picture,
  counting: Sequence,
  count: DotCount,
  start: Start? = none,
) -> Bool {
  made = maker.make(picture, counting, count, start) catch _ { return false }
  not Original(picture).is_lost_in(made)
}

test "a count is suggested if the shape is lost and would be kept with the most that fit" (
  seed: u32,
  style: Style,
  counting: Sequence,
) {
  set_time_limit(120s)
  var rng = random.new(seed)
  picture = any_picture(edit rng, style)
  count = rng.between(2, 12)
  better = suggested(picture, counting, count) catch _ { return }
  if keeps_shape(picture, counting, count) { return }
  most = maker.make(picture, counting, 1000).stops.size catch e { e.placed }
  if most > count and keeps_shape(picture, counting, most) { expect better is not none }
}

test "a curve with no corners is warned of until the pencil is within 6 mm of it" {
  circle_page = Picture { page: :portrait, lines: [ring(360, _ => 80)] }
  expect suggested(circle_page, :ones, each(2..=9)) == 10
  expect strays(circle_page.lines, check(circle_page, :ones, 9), 60) != []
  expect suggested(circle_page, :ones, 10) is none
}

test "a sun with more corners than room for dots is given a count that keeps them" {
  set_time_limit(120s)
  sun = ring(108, i => if i % 2 == 0 { 85 } else { 45 })
  expect suggested(Picture { page: :portrait, lines: [sun] }, :ones, 20) is not none
}

// Checks the puzzle from this start, and that only its labels aren't the usual ones.
fn check_start(picture: Picture, counting: Sequence, count: DotCount, start: Start) {
  key = check(picture, counting, count, start)
  usual_puzzle = maker.make(picture, counting, count) catch _ { panic("the usual labels fit too") }
  usual = read_sheet(svg.key_page(usual_puzzle))
  expect key == Sheet { ..usual, words: key.words, instructions: key.instructions }
  expect key.instructions[1..] == usual.instructions[1..]
}

fn any_numbers(edit rng: random.Rng) -> Sequence { [Sequence.ones, :twos, :fives][rng.below(3)] }

// Labels of each length are about as likely.
fn any_start(edit rng: random.Rng) -> Start {
  [0, rng.between(0, 99), rng.between(100, 999), 1000][rng.below(4)]
}

test "any start gives the same puzzle with sound labels, or a count that does" (
  seed: u32,
  style: Style,
) {
  set_time_limit(120s)
  var rng = random.new(seed)
  picture = any_picture(edit rng, style)
  (counting, count, start) = (any_numbers(edit rng), rng.between(2, 60), any_start(edit rng))
  check_start(picture, counting, count, start) catch e {
    expect e.placed < count

    // Only longer labels can cost a puzzle that I'd get without a start.
    if expected_label(counting, count - 1, start).size
        <= expected_label(counting, count - 1, none).size {
      expect maker.make(picture, counting, count) fails maker.NoRoom { .. }
    }

    if e.placed > 0 { check_start(picture, counting, e.placed, start) }
  }
}

fn pages(picture: Picture, counting: Sequence, count: DotCount, start: Start?) -> Text {
  made = maker.make(picture, counting, count, start) catch e { return "Try {e.placed}" }
  "{svg.puzzle_page(made)}{svg.key_page(made)}{maker.warning(picture, made)?.better else 0}"
}

test "the usual first number is the same as no start" (seed: u32, style: Style) {
  set_time_limit(120s)
  var rng = random.new(seed)
  picture = any_picture(edit rng, style)
  (counting, count) = (any_numbers(edit rng), rng.between(2, 60))
  first = Start.of(counting.step else panic("numbers have a step"))
  expect pages(picture, counting, count, first) == pages(picture, counting, count, none)
}

test "a start with shorter labels doesn't move the dots" {
  picture = picture_of(samples[each(0..samples.size)].1.utf8_lossy())
  check_start(picture, :fives, 20, 0)
}

test "each sample keeps its forty dots with labels of three digits" {
  picture = picture_of(samples[each(0..samples.size)].1.utf8_lossy())
  check_start(picture, :ones, 40, each(81, 960))
}

test "a count that's suggested has room for the labels from my start" (seed: u32, style: Style) {
  set_time_limit(120s)
  var rng = random.new(seed)
  picture = any_picture(edit rng, style)
  (counting, count, start) = (any_numbers(edit rng), rng.between(2, 12), any_start(edit rng))
  _ = suggested(picture, counting, count, start) catch _ { return }
}

test "the usual suggestion isn't made if my labels are too long for it" {
  var rng = random.new(103)
  picture = any_picture(edit rng, :scribbled)
  expect suggested(picture, :ones, 5) == 7
  expect suggested(picture, :ones, 5, 101) == 12
}

test "if my labels fit no count that keeps the corners, one that's warned of is offered" {
  var rng = random.new(83)
  picture = any_picture(edit rng, :stars)
  expect keeps_shape(picture, :ones, 24)
  expect maker.make(picture, :ones, 24, 101) fails maker.NoRoom { placed: 10 }
  check_start(picture, :ones, 10, 101)
  expect maker.warning(picture, maker.make(picture, :ones, 10, 101))
    == maker.Warning { better: none }
}

test "a square takes every count up to 96, and a triangle up to 58" {
  set_time_limit(120s)
  (text, most) = each(("0,0 10,0 10,10 0,10 0,0", 96), ("0,10 5,0 10,10 0,10", 58))
  picture = picture_of(text)
  for count in 2..=most { _ = check(picture, :ones, count) }
  expect offered(picture, :ones, 100) >= most
}

// A dot on each corner, and the rest spread evenly: each goes to the side with the longest jumps.
fn spread_by_hand(line: [Point], count: Int) -> List<Point> {
  is_closed = line[0] == line[line.size - 1]
  var jumps = List.filled(line.size - 1, 1)
  while jumps.sum() + Int(not is_closed) < count {
    widest = List
        .filled_by(jumps.size, i => distance(line[i], line[i + 1]) / F64(jumps[i]))
        .find_max_by(jump => jump)
      else panic("a line has sides")
    jumps[widest] += 1
  }

  var dots: List<Point> = if is_closed { [] } else { [line[0]] }
  for i, parts in jumps {
    for done in 1..=parts {
      dots.push(Point.nearest(line[i].vector().mix(line[i + 1].vector(), F64(done) / F64(parts))))
    }
  }

  dots
}

test "straight sides take any count that fits when it's spread evenly" (
  seed: u32,
  counting: Sequence,
) {
  set_time_limit(120s)
  var rng = random.new(seed)
  line = sketches.polygon(edit rng, sketches.middle, 750)
  picture = Picture { page: :portrait, lines: [line] }
  ink = Ink(:portrait, picture.lines)

  // A bend that can't be seen isn't a corner.
  if bends(line).any(((before, at, after)) => is_near(at, [(before, after)], 10)) { return }

  // The counts that halving can't reach are those near the most that fit.
  var checked = 0
  for count in reverse line.size..geometry.rounded(geometry.length(line) / 60) + 2 {
    var board = Board(:portrait, ink, expected_label(counting, count - 1, none))
    if not spread_by_hand(line, count).all(dot => board.add(dot)) { continue }
    _ = check(picture, counting, count)
    checked += 1
    if checked == 3 { break }
  }
}
