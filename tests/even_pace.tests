// Pins the plans for races with no hill figures, down to who gets each odd millisecond.

import random
import rebalancer { Kilometre, Race, Split, rebalance }

test "without hill figures, plans are the ones that were given before there were any" {
  var rng = random.new(1), checksum = 0
  for _ in 0..2000 {
    steepest = rng.choice([0, 2, 60, 1000]) else panic("there's a choice")
    var course = List<Kilometre>()
    for _ in 0..=rng.below(8) {
      length_m = rng.choice([1000, 1000, 1000, 500, 195, 1]) else panic("there's a choice")
      course.push(Kilometre { length_m, climb_m: rng.below(2 * steepest + 1) - steepest })
    }

    pace = rng.choice([10, 300_000, 1 << 55]) else panic("there's a choice")
    race = Race { course, target_ms: rng.below(2 * pace * course.size), cap: 1 + rng.below(pace) }
    km = rng.below(course.size + 1)
    plan = rebalance(race, [Split { km, elapsed_ms: 1 + rng.below(pace * (km + 1)) }])
    summary: List<Int> = [plan.lost_ms, plan.finish_ms, plan.shortfall_ms]
    for ms in summary + plan.times_ms.map(time => Int(time)) {
      checksum = checksum *% 1_000_003 +% ms
    }
  }

  expect checksum == -4_950_163_360_331_944_234
}
