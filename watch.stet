// Rounds a plan's times to whole seconds, without letting the error build up.
//
// Each time starts at the fewest seconds that it may have. The seconds that the total still needs
// go one each to the times with the highest priority.

must not panic

import ./course { HillFigures, Kilometre, Millis, Pace, Seconds }
import ./legs { top_up }

pub data WatchPlan {
  times_s: List<Seconds>,  // `times_s[i]` is the plan's `times_ms[i]`, rounded down or up.
  finish_ms: Millis,       // The elapsed time plus those seconds.
}

// There are fewer different climbs than this, so any climb counts for less than an odd millisecond.
const priority_per_ms = 2048

const priority_limit = 1000 * priority_per_ms

type Priority = Int where 0 <= it <= priority_limit

// The choice for one time. A priority of 0 means that there's none, and it stays at `least_s`.
data Rounding { least_s: Seconds, priority: Priority }

// Of equal odd milliseconds, those with more climb come first, or a flatter kilometre could end up
// the slower.
fn Rounding.of(km: Kilometre, time_ms: Millis, limit_ms: i128) -> Rounding {
  down_s = time_ms / 1000
  odd_ms = time_ms % 1000
  if odd_ms == 0 { return Rounding { least_s: down_s, priority: 0 } }

  // The runner runs to the watch, so its times have to keep to the limits too.
  if down_s * 1000 < limit_ms { return Rounding { least_s: down_s + 1, priority: 0 } }

  Rounding { least_s: down_s, priority: odd_ms * priority_per_ms + km.climb_m }
}

// The time if every priority above the cutoff is rounded up.
fn Rounding.seconds_at(self, cutoff: Priority) -> i128 {
  i128(@least_s) + if @priority > cutoff { 1 } else { 0 }
}

// Rounds the times of these kilometres. Returns none if the finish would be too large to represent.
pub fn round_times(
  kilometres: [Kilometre],
  times_ms: [Millis],
  elapsed_ms: Millis,
  cap: Pace,
  hills: HillFigures?,
) -> WatchPlan? {
  proved require times_ms.size == kilometres.size

  roundings = List.filled_by(kilometres.size, i => {
    Rounding.of(kilometres[i], times_ms[i], kilometres[i].limit_ms(cap, hills))
  })

  aim_s = times_ms.sum(time => i128(time)) / 1000
  total_s = max(aim_s, roundings.sum(rounding => i128(rounding.least_s)))
  finish_ms = try Millis.of(elapsed_ms + total_s * 1000)
  WatchPlan { times_s: round_to(Int(total_s), roundings), finish_ms }
}

// Rounds up by priority, and then earliest first, until the times add up to the total.
fn round_to(total_s: Seconds, roundings: [Rounding]) -> List<Seconds> {
  var low: Priority = 0, high: Priority = priority_limit
  while high - low > 1 {
    decreases high - low

    middle = low + (high - low) / 2
    total_there_s = roundings.sum(rounding => rounding.seconds_at(middle))
    if total_there_s <= total_s { high = middle } else { low = middle }
  }

  least = roundings.map(rounding => rounding.seconds_at(high))
  most = roundings.map(rounding => rounding.seconds_at(low))
  top_up(least, most, total_s).map(time => Seconds(time))
}
