import ./reader

const middle = Point { x: 1000, y: 1000 }

test "a box belongs to a dot just when all four of its corners are closer to it" (dx: i8, dy: i8) {
  other = Point { x: middle.x + dx, y: middle.y + dy }
  for spot in spots_around(middle, "40") {
    box = spot.box
    corners = [box.left, box.right].flat_map(x => [box.top, box.bottom].map(y => Point { x, y }))
    expect belongs(box, middle, other)
      == corners.all(p => geometry.distance(p, middle) < geometry.distance(p, other))
  }
}

test "a shorter label fits wherever a longer one does" {
  (short, long) = each(("5", "10"), ("5", "200"), ("98", "1000"), ("W", "AA"))
  for at, spot in spots_around(middle, long) {
    expect spot.box.encloses(spots_around(middle, short)[at].box)
  }
}

test "every spot keeps 2 mm from its own dot" {
  for spot in spots_around(middle, each("1", "200", "AA")) {
    nearest = Point {
      x: middle.x.clamp(spot.box.left, spot.box.right),
      y: middle.y.clamp(spot.box.top, spot.box.bottom),
    }

    expect geometry.distance(nearest, middle) >= 20
  }
}

test "a label stays off a line through its dot" {
  ink = Ink(:portrait, [[Point { x: 500, y: 1000 }, Point { x: 1500, y: 1000 }]])
  spots = open_spots(:portrait, ink, middle, "7")
  expect spots.size == 20
  expect spots.all(spot => spot.box.bottom < 1000 or spot.box.top > 1000)
}

test "a label stays inside the margins" {
  spots = open_spots(:portrait, Ink(:portrait, []), Point { x: 80, y: 80 }, "7")
  expect spots.map(spot => (spot.box.left, spot.box.top)) == [(95, 95), (104, 104)]
}

test "the spare spots are 2 to 6 mm from the dot, on every side" {
  spots = spots_near(middle, each("7", "1000"))
  distances = spots.map(spot => reader.distance_to_box(middle, spot.box))
  expect distances.all(each => 20 <= each < 61)
  for usual in spots_around(middle, "7") {
    expect spots.any(spot => reader.distance_to_box(usual.box.center(), spot.box) == 0)
  }
}

test "a spare spot is found between lines that block all the usual ones" {
  rails = [960, 1000, 1040, 1100].map(y => [Point { x: 500, y }, Point { x: 1500, y }].list())
  ink = Ink(:portrait, rails)
  expect open_spots(:portrait, ink, middle, "100") == []
  spots = spare_spots(:portrait, ink, middle, "100")
  expect spots.any(spot => spot.box.top > 1040 and spot.box.bottom < 1100)
  expect spots.all(spot => rails.all(rail => not reader.comes_near(spot.box, rail[0], rail[1], 0)))
}
