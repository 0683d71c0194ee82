// Makes a puzzle from a picture, or says how many dots would fit, and warns of a lost shape.
import ./counts
import ./job { Job }
import ./loss { Original }
import ./page { Picture }
import ./puzzle { DotCount, Puzzle }
import ./sequence { Sequence, Start }

// Asking for `placed` dots will work, unless it's 0.
pub data NoRoom { placed: Int }

// A `start` changes only the labels, so it's refused if they're too long for the usual dots.
pub fn make(picture: Picture, sequence: Sequence, count: DotCount, start: Start? = none) -> Puzzle {
  claim if succeeds {
    result.stops.size == count and result.sequence == sequence and result.start == start
  }

  job = Job(picture, sequence)
  job.puzzle(count, start) else fail NoRoom { placed: counts.to_offer(job, count, start) }
}

// Whether this many dots fit with no start.
pub fn fits(picture: Picture, sequence: Sequence, count: DotCount) -> Bool {
  Job(picture, sequence).plan(count) is not none
}

// Some of the drawing's shape is lost. It isn't with `better` dots, if such a count was found.
pub data Warning { better: DotCount? }

// The warning for a puzzle that was made from this picture, if it needs one.
pub fn warning(picture: Picture, made: Puzzle) -> Warning? {
  claim (result is not none) == Original(picture).is_lost_in(made)

  original = Original(picture)
  if not original.is_lost_in(made) { return none }
  Warning {
    better: counts.to_suggest(Job(picture, made.sequence), original, made.stops.size, made.start),
  }
}

// A puzzle from any start has the dots, the marks and the printed lines of the one with no start,
// which isn't refused.
pub proof fn a_start_keeps_the_puzzle(
  picture: Picture,
  sequence: Sequence,
  count: DotCount,
  start: Start,
) {
  claim if make(picture, sequence, count, start) returns made {
    (if make(picture, sequence, count) fails NoRoom { .. } { false })
      and (if make(picture, sequence, count) returns usual {
        made.page == usual.page and made.stops == usual.stops and made.printed == usual.printed
      })
  }
}

// The count that a refusal offers is a smaller one, and asking for it isn't refused. The inner `if`
// says that without also claiming that the second call can't panic.
pub proof fn the_offer_is_accepted(
  picture: Picture,
  sequence: Sequence,
  count: DotCount,
  start: Start?,
) {
  claim if make(picture, sequence, count, start) fails NoRoom { placed } and placed != 0 {
    2 <= placed < count and if make(picture, sequence, placed, start) fails NoRoom { .. } { false }
  }
}

// A count that a warning suggests is a larger one, and it's neither refused nor warned of. One dot
// fewer is one or the other.
pub proof fn the_suggestion_helps(
  picture: Picture,
  sequence: Sequence,
  count: DotCount,
  start: Start?,
) {
  claim if make(picture, sequence, count, start) returns made
      and warning(picture, made) returns some(Warning { better: some(better) }) {
    better > count
      and (if make(picture, sequence, better, start) fails NoRoom { .. } { false })
      and (if make(picture, sequence, better, start) returns more
          and warning(picture, more) returns some(_) {
            false
          })
      and (if make(picture, sequence, better - 1, start) returns fewer
          and warning(picture, fewer) returns none {
            false
          })
  }
}
