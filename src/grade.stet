// How hard a puzzle is for a child, from its crowding and its long jumps.
import ./geometry { Point, are_apart, distance_squared, mm }
import ./puzzle { Puzzle }

pub const crowded_within = 10 * mm
pub const long_jump = 60 * mm

pub type Level = easy | medium | hard

pub data Grade { level: Level, crowded_dots: Size, long_jumps: Size }

pub fn of(puzzle: Puzzle) -> Grade {
  // The limits are written out, so that a slip in a constant breaks these.
  claim result.crowded_dots == puzzle.stops.count(stop => {
    puzzle.stops.any(other => other.at != stop.at and not are_apart(stop.at, other.at, 100))
  })

  claim result.long_jumps == puzzle.jumps().count(((from, to)) => is_longer(from, to, 600))
  claim result.level == level(puzzle.stops.size, result.crowded_dots, result.long_jumps)

  stops = puzzle.stops
  crowded_dots = stops.count(stop => stops.any(other => {
    other.at != stop.at and distance_squared(stop.at, other.at) < crowded_within * crowded_within
  }))

  long_jumps =
    puzzle.jumps().count(((from, to)) => distance_squared(from, to) > long_jump * long_jump)
  Grade { level: level(stops.size, crowded_dots, long_jumps), crowded_dots, long_jumps }
}

spec fn is_longer(from: Point, to: Point, length: Int) -> Bool {
  (to.x - from.x) * (to.x - from.x) + (to.y - from.y) * (to.y - from.y) > length * length
}

// A long jump counts double: the child has to find the next dot, and then hold a straight line.
fn level(dots: Size, crowded_dots: Size, long_jumps: Size) -> Level {
  claim if dots > 0 and crowded_dots == 0 and long_jumps == 0 { result == :easy }
  claim if crowded_dots >= dots { result == :hard }

  trouble = crowded_dots + 2 * long_jumps
  if 4 * trouble < dots { :easy } else if 2 * trouble < dots { :medium } else { :hard }
}

// More crowding, or more long jumps, never makes the grade easier.
pub proof fn trouble_never_helps(
  dots: Size,
  crowded: Size,
  long: Size,
  more_crowded: Size,
  more_long: Size,
) {
  require crowded <= more_crowded, long <= more_long
  claim Int(level(dots, crowded, long)) <= Int(level(dots, more_crowded, more_long))
}
