fn point(x: Int, y: Int) -> Point { Point { x, y } }

fn puzzle_of(runs: List<Run>, sequence: Sequence = :ones) -> Puzzle {
  Puzzle(:portrait, Ink(:portrait, []), sequence, Plan { runs, printed: [] })
    else panic("the labels fit")
}

const roof: Run = [point(500, 900), point(1000, 400), point(1500, 900)]
const floor: Run = [point(1500, 1500), point(500, 1500)]

test "the count goes on across a lift, and no line is drawn there" {
  puzzle = puzzle_of([roof, floor], :fives)
  expect puzzle.labels.map(label => label.text) == ["5", "10", "15", "20", "25"]
  expect puzzle.stops.map(stop => stop.pencil) == [:lands, :passes, :lifts, :lands, :lifts]
  expect puzzle.jumps() == [(roof[0], roof[1]), (roof[1], roof[2]), (floor[0], floor[1])]
}

test "a peak's label goes straight above it" {
  expect puzzle_of([roof]).labels[1].box == Rect { left: 980, top: 336, right: 1020, bottom: 380 }
}

test "a label moves away from another dot" {
  box = puzzle_of([roof, [point(1000, 330), point(1000, 200)]]).labels[1].box
  expect box.top > 365
}
