import ./shapes { at, line }

fn corners_of(points: List<Point>) -> Size {
  corner_count(Job(Picture { page: :portrait, lines: [points] }, :ones).tracks, 0)
}

test "a line's ends, its fine teeth and a second corner within 6 mm need no dots of their own" {
  expect corners_of(line([(20, 20), (100, 20), (100, 100), (20, 100)])) == 2
  expect corners_of(line([(20, 20), (100, 20), (100, 100), (20, 20)])) == 3
  expect corners_of(line([(20, 20), (100, 20), (100, 26), (20, 26)])) == 2
  expect corners_of(line([(20, 20), (100, 20), (100, 25), (20, 25)])) == 1
  teeth = line([(50, 20), (53, 24), (56, 20), (59, 24), (62, 20)])
  expect corners_of([at(20, 20)] + teeth + line([(120, 20), (120, 90)])) == 1
}
