fn place(side: Size, x: F64, y: F64) -> Place { Place { side, at: vec2(x, y) } }

test "a line is cut within a side and around a corner" {
  line = [vec2(0.0, 0.0), vec2(9.0, 0.0), vec2(9.0, 9.0), vec2(0.0, 9.0)]
  cuts = [
    Cut { start: place(0, 1, 0), end: place(0, 2, 0) },
    Cut { start: place(0, 8, 0), end: place(1, 9, 1) },
  ]

  expect pieces(line, cuts) == [
    [vec2(0.0, 0.0), vec2(1.0, 0.0)],
    [vec2(2.0, 0.0), vec2(8.0, 0.0)],
    [vec2(9.0, 1.0), vec2(9.0, 9.0), vec2(0.0, 9.0)],
  ]
}
