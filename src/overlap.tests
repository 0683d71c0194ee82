import vectors { vec2 }

// The x at which each overlap of the last side starts and ends. Each side is x, y, x, y.
fn cuts(sides: [(F64, F64, F64, F64)]) -> List<(F64, F64)> {
  var tracing = Tracing(:portrait), found = List<Overlap>()
  for (x, y, to_x, to_y) in sides {
    found = tracing.add(Side { from: vec2(x, y), to: vec2(to_x, to_y) })
  }

  found.map(overlap => (overlap.first.at.x, overlap.last.at.x))
}

test "a side overlaps all or part of another, in either direction" {
  ramp = each((200.0, 300.0, 800.0, 600.0), (800.0, 600.0, 200.0, 300.0))
  expect cuts([ramp, (200, 300, 800, 600)]) == [(200.0, 800.0)]
  expect cuts([ramp, (600, 500, 400, 400)]) == [(600.0, 400.0)]
  expect cuts([ramp, (100, 250, 400, 400)]) == [(200.0, 400.0)]
  expect cuts([ramp, (100, 250, 1000, 700)]) == [(200.0, 800.0)]
}

test "sides that cross, meet or run side by side don't overlap" {
  other = each(
    (200.0, 290.0, 800.0, 310.0),
    (200.0, 300.0, 800.0, 303.0),
    (800.0, 300.0, 900.0, 300.0),
    (500.0, 300.0, 500.0, 301.0),
    (200.0, 302.1, 800.0, 302.1),
  )
  expect cuts([(200, 300, 800, 300), other]) == []
}

test "a side within rounding of another is cut at its own ends" {
  expect cuts([(200, 300, 800, 300), (199, 301.9, 801, 298.1)]) == [(199.0, 801.0)]
}

test "a side isn't compared with what was left out" {
  expect cuts([(200, 300, 800, 300), (200, 301.5, 800, 301.5), (200, 303, 800, 303)]) == []
}

test "several overlaps come in order" {
  expect cuts([(600, 300, 700, 300), (400, 300, 300, 300), (200, 300, 800, 300)])
    == [(300.0, 400.0), (600.0, 700.0)]
}
