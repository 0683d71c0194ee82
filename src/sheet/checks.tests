// Checks the rules in NOTES.md on the finished SVG text, as a reader of the page would. The other
// tests in this folder use these on each kind of drawing.
import /src/geometry { Point, distance }
import /src/joining
import /src/likeness { Differences, check_loss, strays }
import /src/loss { Original }
import /src/maker
import /src/page { Picture }
import /src/protractor
import /src/puzzle { DotCount }
import /src/reader { Sheet, is_near, missed, read_sheet, recount, segments }
import /src/sequence { Sequence, Start }
import /src/svg

pub const samples: [(Str, [u8])] = embed "../../examples/"

pub fn expected_label(counting: Sequence, position: Int, start: Start?) -> Text {
  alphabet = "ABCDEFGHIJKLMNOPQRSTUVWXYZ".char_list()
  match counting {
    :ones => "{position + (start else 1)}"
    :twos => "{2 * position + (start else 2)}"
    :fives => "{5 * position + (start else 5)}"
    :letters if position < 26 => "{alphabet[position]}"
    :letters => "{alphabet[position / 26 - 1]}{alphabet[position % 26]}"
  }
}

// Each point of a line that has a side before and after it, with the far ends of those sides.
pub fn bends(line: [Point]) -> List<(Point, Point, Point)> {
  path = if line.size > 2 and line[0] == line[line.size - 1] { line + [line[1]] } else { copy line }
  List.filled_by(max(path.size - 2, 0), i => (path[i], path[i + 1], path[i + 2]))
}

// The bends that anyone would call corners: 30 degrees or more, between sides of at least 5 mm.
fn plain_corners(line: [Point]) -> List<Point> {
  bends(line).filter_map(((before, at, after)) => {
    is_plain = min(distance(before, at), distance(at, after)) >= 50
      and geometry.cosine(at, before, after) >= -0.866
    if is_plain { at } else { none }
  })
}

// The most dots that a line's corners can need. Those within 3 mm of one place can have only one.
fn dots_for_corners(line: [Point]) -> Int {
  var places = List<Point>()
  for corner in protractor.corners(line, -0.01) {
    if places.all(place => distance(place, corner) >= 30) { places.push(corner) }
  }

  places.size
}

fn whole_lines(picture: Picture) -> List<List<Point>> { joining.join(picture.lines) }

// If `count` is a dot for each corner of the longest line, no line may lose a corner.
fn check_corners(picture: Picture, count: Int, key: Sheet) {
  lines = whole_lines(picture)
  longest = lines.max_by(line => geometry.length(line)) else panic("a picture has lines")
  if count >= dots_for_corners(longest) {
    corners = lines.flat_map(line => plain_corners(line) + protractor.corners(line, 0.01))
    expect missed(corners, key) == []
  }
}

// However few the dots, only the longest line that has any may be missed by over 6 mm.
fn check_smaller_lines(picture: Picture, key: Sheet) {
  lines = whole_lines(picture).sorted_by(line => -geometry.length(line))
  first = lines.find_where(line => key.dots.any(dot => is_near(dot.at, segments(line), 10)))
    else panic("the dots are on a line")
  smaller = lines.filter(line => geometry.length(line) < geometry.length(lines[first]))
  expect strays(smaller, key, 60) == []
}

// All of each label is nearest to its own dot, on the page, and clear of all other ink.
fn check_labels(picture: Picture, sheet: Sheet) {
  lines = sheet.printed + picture.lines.flat_map(line => segments(line))
  boxes = sheet.words.map(word => word.box())
  for i, box in boxes {
    own = sheet.dots[i].at
    for corner in reader.corners(box) {
      expect sheet.dots.count(other => distance(corner, other.at) <= distance(corner, own)) == 1
      expect 80 <= corner.x <= picture.page.width - 80
        and 80 <= corner.y <= picture.page.height - 260
    }

    expect lines.filter(((from, to)) => reader.comes_near(box, from, to, 2.5)) == []
    expect sheet.dots.filter(dot => reader.distance_to_box(dot.at, box) <= dot.reach) == []

    // Two labels that are less than 1 mm apart would read as one.
    expect boxes.filter(other => reader.gap_between(box, other) < 10) == [box]
  }
}

fn expected_instructions(key: Sheet, counting: Sequence, title: Str) -> List<Text> {
  how = if counting == :letters { "Follow the alphabet." } else { "Count by {counting.name}." }
  [
    "Join the dots from {key.words[0].text} to {key.words[key.words.size - 1].text}. {how}",
    "{title} ({recount(key).grade})",
    "Put your pencil down here.",
    "Lift your pencil here.",
  ]
}

// Returns the key.
pub fn check(picture: Picture, counting: Sequence, count: DotCount, start: Start? = none) -> Sheet {
  made = maker.make(picture, counting, count, start)
  sheet = read_sheet(svg.puzzle_page(made))
  key = read_sheet(svg.key_page(made))
  expect key.instructions == expected_instructions(key, counting, "Key")
  expect sheet
    == Sheet { ..key, drawn: [], instructions: expected_instructions(key, counting, "Dot to dot") }
  expect sheet.dots.size == count and sheet.words.size == count

  lines = picture.lines.flat_map(line => segments(line))
  var joined = List<(Point, Point)>()
  for i, dot in sheet.dots {
    expect sheet.words[i].text == expected_label(counting, i, start)
    expect is_near(dot.at, lines, 10)
    expect sheet.dots.count(other => distance(other.at, dot.at) < 60) == 1
    expect dot.has_ring == (i == 0 or sheet.dots[i - 1].is_star)
    if not dot.is_star { joined.push((dot.at, sheet.dots[i + 1].at)) }
  }

  expect key.drawn == joined
  check_labels(picture, sheet)
  check_corners(picture, count, key)
  check_smaller_lines(picture, key)
  check_loss(picture, key, Original(picture).is_lost_in(made))
  expect likeness.differences(whole_lines(picture), key) == Differences {}
  key
}

// Whether this many dots are refused, or else make a key that has lost a corner.
fn is_no_use(picture: Picture, counting: Sequence, count: DotCount) -> Bool {
  made = maker.make(picture, counting, count) catch _ { return true }
  corners = whole_lines(picture).flat_map(line => protractor.corners(line, -0.01))
  missed(corners, read_sheet(svg.key_page(made))) != []
}

// Checks the puzzle, or else the one with the count that's offered instead.
pub fn check_or_offer(picture: Picture, counting: Sequence, count: DotCount) {
  _ = check(picture, counting, count) catch e {
    expect e.placed < count

    // These drawings all have room for labels, so only one that's all tiny details can have no
    // dots.
    expect (e.placed == 0) == whole_lines(picture).all(line => geometry.extent(line) <= 150)
    if e.placed == 0 { return }
    key = check(picture, counting, e.placed)

    // The count that I asked for is what has to be enough, not the one that I'm offered.
    check_corners(picture, count, key)

    // The offer needn't be the most that fit, but half as many again mustn't.
    more = e.placed + e.placed / 2 + 2
    if more < count { expect is_no_use(picture, counting, more) }
    return
  }
}

// The count that's offered when `count` is refused, whose key has to have every corner.
pub fn offered(picture: Picture, counting: Sequence, count: DotCount) -> Int {
  _ = maker.make(picture, counting, count) catch e {
    expect missed(picture.lines.join([]), check(picture, counting, e.placed)) == []
    return e.placed
  }

  panic("the dots fit")
}

// The count that the warning suggests, which has to keep the shape where one fewer doesn't.
pub fn suggested(
  picture: Picture,
  counting: Sequence,
  count: DotCount,
  start: Start? = none,
) -> Int? {
  made = maker.make(picture, counting, count, start)
  warning = maker.warning(picture, made)
  check_loss(picture, read_sheet(svg.key_page(made)), warning is not none)
  better = try warning?.better
  expect better > count and keeps_shape(picture, counting, better, start)
  expect not keeps_shape(picture, counting, better - 1, start)
  _ = check(picture, counting, better, start)
  better
}

pub fn keeps_shape(
  picture: Picture,
  counting: Sequence,
  count: DotCount,
  start: Start? = none,
) -> Bool {
  made = maker.make(picture, counting, count, start) catch _ { return false }
  not Original(picture).is_lost_in(made)
}

// All that a parent would get, for comparing two ways of asking.
pub type Answer = offer(Int) | pages(puzzle: Text, key: Text, warning: maker.Warning?)

pub fn answer(
  picture: Picture,
  counting: Sequence,
  count: DotCount,
  start: Start? = none,
) -> Answer {
  made = maker.make(picture, counting, count, start) catch e { return :offer(e.placed) }
  :pages(svg.puzzle_page(made), svg.key_page(made), maker.warning(picture, made))
}
