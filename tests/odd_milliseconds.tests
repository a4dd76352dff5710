// Pins 2,000 drawn plans with no hill figures, down to which kilometre gets each odd millisecond.
// The claims and the model both allow for rounding, so only this notices if one moves.
//
// A failure means that some importer would now get a different plan for the same race and split.
// If it's the only failure, suspect the rounding: a leg's lead, the size of a tick or the order of
// a top-up. To find the race, print each plan before and after your change. Take the new checksum
// only if plans were meant to change.

import random
import rebalancer { Kilometre, Race, Split, rebalance }

const pinned_checksum = -4_950_163_360_331_944_234

test "without hill figures, no plan moves by even a millisecond" {
  var rng = random.new(1), checksum = 0
  for _ in 0..2000 {
    steepest = rng.choice([0, 2, 60, 1000]) else panic("there's a choice")
    var course = List<Kilometre>()
    for _ in 0..=rng.below(8) {
      length_m = rng.choice([1000, 1000, 1000, 500, 195, 1]) else panic("there's a choice")
      course.push(Kilometre { length_m, climb_m: rng.below(2 * steepest + 1) - steepest })
    }

    pace = rng.choice([10, 300_000, 1 << 55]) else panic("there's a choice")
    race = Race { course, target_ms: rng.below(2 * pace * course.size), cap: 1 + rng.below(pace) }
    km = rng.below(course.size + 1)
    plan = rebalance(race, [Split { km, elapsed_ms: 1 + rng.below(pace * (km + 1)) }])
    summary: List<Int> = [plan.lost_ms, plan.finish_ms, plan.shortfall_ms]
    for ms in summary + plan.times_ms.map(time => Int(time)) {
      checksum = checksum *% 1_000_003 +% ms
    }
  }

  expect checksum == pinned_checksum
}
