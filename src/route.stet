// Puts the runs in an order that a child can follow.
import ./geometry { distance_squared }
import ./puzzle { Run }

// Starts with the run that has the most dots. After each lift, the count goes on at the nearest
// end of any run that's left, so that the next label is easy to find.
pub fn arrange(runs: [Run]) -> List<Run> {
  var left = copy runs
  var ordered: List<Run> = [left.remove(left.find_max_by(run => run.size) else return [])]
  while not left.is_empty() {
    latest = ordered[ordered.size - 1]
    pencil = latest[latest.size - 1]
    nearest = left.find_min_by(run => {
      min(distance_squared(pencil, run[0]), distance_squared(pencil, run[run.size - 1]))
    }) else panic("a run is left")

    run = left.remove(nearest)
    is_backward = distance_squared(pencil, run[run.size - 1]) < distance_squared(pencil, run[0])
    ordered.push(if is_backward { run.reversed() } else { run })
  }

  ordered
}
