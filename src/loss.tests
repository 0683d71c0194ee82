import ./shapes { at, line, ring }

fn is_lost(drawn: List<List<Point>>, inked: [List<Point>]) -> Bool {
  Original(Picture { page: :portrait, lines: drawn }).is_missed_by(KeyLines(:portrait, inked))
}

fn lowered(points: [Point], by: Int) -> List<Point> {
  points.map(p => Point { x: p.x, y: p.y + by })
}

test "a corner may be missed by 3 mm, and no more" {
  roof = line([(20, 100), (100, 20), (180, 100)])
  miss = each(0, 30, 31)
  blunt = [roof[0]] + lowered(line([(98, 20), (102, 20)]), miss) + [roof[2]]
  expect is_lost([roof], [blunt]) == (miss > 30)
  expect is_lost([roof[..2], roof[1..]], [blunt]) == (miss > 30)
}

test "any other part may be missed by 6 mm, and no more" {
  drawn = each(line([(20, 50), (180, 50)]), [at(50, 50)], ring(360, _ => 80))
  miss = each(0, 59, 61)
  expect is_lost([drawn], [lowered(drawn, miss)]) == (miss > 60)
}

test "the middle of a side is missed where the key leaves a gap of over 12 mm" {
  (start, gap) = (each(500, 503, 777), each(120, 121))
  (left, right) = (Point { x: start, y: 500 }, Point { x: start + gap, y: 500 })
  expect is_lost([line([(20, 50), (180, 50)])], [[at(20, 50), left], [right, at(180, 50)]])
    == (gap > 120)
}

test "a wobble isn't a corner" {
  shaky = line([(20, 50), (60, 50)]) + [Point { x: 630, y: 491 }] + line([(66, 50), (180, 50)])
  expect not is_lost([shaky], [line([(20, 55), (180, 55)])])
}
