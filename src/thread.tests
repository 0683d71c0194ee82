import ./ink { Ink }
import ./shapes { line }

test "a thread that can't be divided leaves the board as it was" {
  corner = line([(20, 20), (120, 20), (120, 50)])
  ink = Ink(:portrait, [corner])
  var board = Board(:portrait, ink, "9")
  path = track.of(outline.study([corner]).outlines[0], :portrait, ink, "1")
  cornered = Thread.on_corners(path, edit board) else panic("the corners have room")

  // The first side has room, and the second's dots would be 3 mm apart.
  expect cornered.divided([4, 10], edit board) is none and board.count() == 3
  expect cornered.divided([4, 2], edit board)?.spans.size == 6 and board.count() == 7
}
