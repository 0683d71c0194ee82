// Searches for another count of dots: a smaller one to offer in a refusal, or a larger one to
// suggest in a warning.
import ./job { Job }
import ./loss { Original }
import ./puzzle { DotCount }
import ./sequence { Start }

type Outcome = refused | lost | kept

fn outcome(job: Job, original: Original, count: DotCount, start: Start?) -> Outcome {
  made = job.puzzle(count, start) else return :refused
  if original.is_lost_in(made) { :lost } else { :kept }
}

// A count above `lossy` that keeps the shape, where one fewer doesn't.
pub fn to_suggest(job: Job, original: Original, lossy: DotCount, start: Start?) -> DotCount? {
  claim if result is some(better) {
    better > lossy
      and outcome(job, original, better, start) == :kept
      and (better - 1 == lossy or outcome(job, original, better - 1, start) != :kept)
  }

  var low = lossy, high = try any_that_keeps(job, original, lossy, start)

  // The first that's found is often the least, so the count below it is tried before halving.
  var count = high - 1
  while high - low > 1 {
    // The search closes in between a count that keeps the shape and one that doesn't.
    invariant lossy <= low <= count < high
    invariant outcome(job, original, high, start) == :kept
    invariant low == lossy or outcome(job, original, low, start) != :kept

    if outcome(job, original, count, start) == :kept { high = count } else { low = count }
    count = low + (high - low) / 2
  }

  high
}

// Tries a dot for each corner, and then half as many again each time, until they don't fit. The
// last hope is the most that can keep every corner. Trying each count would take far longer.
fn any_that_keeps(job: Job, original: Original, lossy: DotCount, start: Start?) -> DotCount? {
  claim if result is some(count) {
    count > lossy and outcome(job, original, count, start) == :kept
  }

  var count = max(lossy + 1, try job.dots_for_corners(lossy))
  loop {
    match outcome(job, original, count, start) {
      :kept => return count
      :lost => count += count / 2
      :refused => break
    }
  }

  for most in reverse lossy + 1..most_with_room(job, Int.max_value()) + 1 {
    if not job.can_keep_corners(most) { continue }
    match outcome(job, original, most, start) {
      :kept => return most
      :lost => break
      :refused => {}
    }
  }

  none
}

// A count that fits with no corner lost, or 0 for none. Printing takes room away unevenly, as a
// line may be printed at one count and keep its dots at the next. So this tries each count in turn.
pub fn to_offer(job: Job, too_many: DotCount, start: Start?) -> Int {
  claim result == 0 or 2 <= result < too_many
  claim result == 0 or job.puzzle(result, start) is not none

  // It passes over no larger count that would do, up to the most that have room.
  claim every count in max(result + 1, 2)..most_with_room(job, too_many) + 1 {
    not can_offer(job, count, start)
  }

  most = most_with_room(job, too_many)
  for count in reverse 2..most + 1 {
    if not can_offer(job, count, start) { continue }

    // If this is too few and enough do fit, `Job.plan` would simplify it.
    enough = job.enough_if_simplified(count) else return count
    return if count < enough < too_many and can_offer(job, enough, start) { enough } else { count }
  }

  0
}

// Whether this many dots can keep every corner, and would be accepted.
fn can_offer(job: Job, count: DotCount, start: Start?) -> Bool {
  job.can_keep_corners(count) and job.puzzle(count, start) is not none
}

// Fewer dots have shorter labels and are shared differently, so how far a failed try got says
// little. This searches for a count that has room where one more doesn't. It returns 0 for none.
fn most_with_room(job: Job, too_many: DotCount) -> Int {
  claim result == 0 or (2 <= result < too_many and job.has_room(result))
  claim max(result + 1, 2) == too_many or not job.has_room(max(result + 1, 2))

  var low = 1, high: Int = too_many
  while high - low > 1 {
    // The search closes in between a count that has room and one that doesn't.
    invariant low == 1 or job.has_room(low)
    invariant high == too_many or not job.has_room(high)

    count = low + min(low, (high - low) / 2)  // It doubles first, as small counts are quick.
    if job.has_room(count) { low = count } else { high = count }

    // A few counts may have no room where many more do, so it looks beyond them before it stops.
    beyond = min(low + low / 2 + 2, too_many - 1)
    if high - low == 1 and beyond > high and job.has_room(beyond) {
      low = beyond
      high = too_many
    }
  }

  if low == 1 { 0 } else { low }
}
