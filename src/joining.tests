import ./shapes { at, line }

test "sides in any order and direction make one loop" {
  sides = [
    line([(0, 0), (9, 0)]),
    line([(0, 9), (9, 9)]),
    line([(0, 9), (0, 0)]),
    line([(9, 9), (9, 0)]),
  ]
  expect join(sides) == [line([(0, 0), (9, 0), (9, 9), (0, 9), (0, 0)])]
}

test "a line grows at both ends" {
  expect join([line([(3, 0), (6, 0)]), line([(0, 0), (3, 0)]), line([(6, 0), (9, 0)])])
    == [line([(0, 0), (3, 0), (6, 0), (9, 0)])]
}

test "a loop and its tail stay apart" {
  lines = [line([(0, 0), (0, 9)]), line([(0, 0), (9, 0), (9, 9), (0, 0)])]
  expect join(lines) == lines
}

type Coordinate = Int where 0 <= it <= 2

fn segments(lines: [List<Point>]) -> List<List<(Int, Int)>> {
  var found = List<List<(Int, Int)>>()
  for points in lines {
    for i in 1..points.size {
      found.push(points[i - 1..i + 1].map(p => (p.x, p.y)).sorted())
    }
  }

  found.sorted()
}

test "no segment is lost or added" (drawn: List<List<(Coordinate, Coordinate)>>) {
  lines =
    drawn.filter(points => not points.is_empty()).map(points => points.map(((x, y)) => at(x, y)))
  expect segments(join(lines)) == segments(lines)
}
