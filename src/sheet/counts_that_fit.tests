// Which counts of dots a drawing takes.
import random
import /src/board { Board }
import /src/geometry { Point, distance }
import /src/ink { Ink }
import /src/likeness { strays }
import /src/maker
import /src/page { Picture }
import /src/reader { is_near, read_sheet }
import /src/sequence { Sequence }
import /src/shapes { circle }
import /src/sketches { pebbles, picture_of }
import /src/svg
import ./checks { bends, check, expected_label, offered }

test "a page of thirty circles takes forty dots, and any count near it" {
  text = List.filled_by(30, i => circle(25 * (i / 6), 25 * (i % 6), 10)).join("")
  _ = check(picture_of(text), :ones, each(36..=46))
}

// Ten counts in a row leave every number of dots for the last shape.
test "small shapes take any count that they have room for, and keep their likeness" (seed: u32) {
  set_time_limit(120s)
  var rng = random.new(seed)
  picture = pebbles(edit rng)
  least = rng.between(8, 40)
  for count in least..least + 10 {
    key = read_sheet(svg.key_page(maker.make(picture, :ones, count)))
    expect strays(picture.lines, key, 60) == []
  }
}

test "a square takes every count up to 96, and a triangle up to 58" {
  set_time_limit(120s)
  (text, most) = each(("0,0 10,0 10,10 0,10 0,0", 96), ("0,10 5,0 10,10 0,10", 58))
  picture = picture_of(text)
  for count in 2..=most { _ = check(picture, :ones, count) }
  expect offered(picture, :ones, 100) >= most
}

// A dot on each corner, and the rest spread evenly: each goes to the side with the longest jumps.
fn spread_by_hand(line: [Point], count: Int) -> List<Point> {
  is_closed = line[0] == line[line.size - 1]
  var jumps = List.filled(line.size - 1, 1)
  while jumps.sum() + Int(not is_closed) < count {
    widest = List
        .filled_by(jumps.size, i => distance(line[i], line[i + 1]) / F64(jumps[i]))
        .find_max_by(jump => jump)
      else panic("a line has sides")
    jumps[widest] += 1
  }

  var dots: List<Point> = if is_closed { [] } else { [line[0]] }
  for i, parts in jumps {
    for done in 1..=parts {
      dots.push(Point.nearest(line[i].vector().mix(line[i + 1].vector(), F64(done) / F64(parts))))
    }
  }

  dots
}

test "straight sides take any count that fits when it's spread evenly" (
  seed: u32,
  counting: Sequence,
) {
  set_time_limit(120s)
  var rng = random.new(seed)
  line = sketches.polygon(edit rng, sketches.middle, 750)
  picture = Picture { page: :portrait, lines: [line] }
  ink = Ink(:portrait, picture.lines)

  // A bend that can't be seen isn't a corner.
  if bends(line).any(((before, at, after)) => is_near(at, [(before, after)], 10)) { return }

  // The counts that halving can't reach are those near the most that fit.
  var checked = 0
  for count in reverse line.size..geometry.rounded(geometry.length(line) / 60) + 2 {
    var board = Board(:portrait, ink, expected_label(counting, count - 1, none))
    if not spread_by_hand(line, count).all(dot => board.add(dot)) { continue }
    _ = check(picture, counting, count)
    checked += 1
    if checked == 3 { break }
  }
}
