import ./shapes { at, line, ring }

test "dots keep 6 mm apart, until one is removed" {
  ink = Ink(:portrait, [])
  var board = Board(:portrait, ink, "9")
  expect board.add(at(50, 50))
  expect not board.add(Point { x: 559, y: 500 })
  expect board.add(at(56, 50))
  board.remove(at(50, 50))
  expect board.add(at(49, 50)) and board.count() == 2
}

test "a dot is refused if it would box in another dot's label" {
  ink = Ink(:portrait, [])
  var board = Board(:portrait, ink, "40")
  for point in line([(50, 50), (57, 50), (43, 50), (50, 57)]) { expect board.add(point) }
  expect not board.add(at(50, 43))
  expect board.add(at(50, 35))
}

test "a dot is refused where the drawing leaves no room for its label" {
  ink = Ink(:portrait, [ring(36, _ => 4), ring(36, _ => 7), ring(36, _ => 10)])
  var board = Board(:portrait, ink, "40")
  expect not board.add(at(105, 130))
  expect board.add(at(115, 130))
}
