// Shares dots among straight sides, so that the jumps are about equally long.

// The ways to put `spare` dots along sides of these lengths, as the number of jumps on each side.
// The jumps can seldom be exactly equal, and where room is short one way may fit and another not.
// So the shares are rounded to the nearest, then for the longest jump to be short, and then for the
// shortest to be long. There has to be a side.
pub fn divisions(sides: [F64], spare: Size) -> List<List<Int>> {
  var found = List<List<Int>>()
  for extra in [0.5, 0.0, 1.0] {
    var jumps = List.filled(sides.size, 1)
    for _ in 0..spare {
      widest = List
          .filled_by(sides.size, i => sides[i] / (F64(jumps[i]) + extra))
          .find_max_by(jump => jump)
        else panic("there's a side")
      jumps[widest] += 1
    }

    found.push_unique(jumps)
  }

  found
}

expect divisions([170.0, 170.0, 170.0, 170.0], 76) == [[20, 20, 20, 20]]
expect divisions([100.0, 22.0], 5) == [[6, 1], [5, 2]]
expect divisions([30.0, 10.0], 0) == [[1, 1]]
