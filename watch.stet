// Rounds a plan's times to whole seconds, without letting the error build up.
//
// Each time starts at the fewest seconds that it may have. The seconds that the total still needs
// go one each to the times with the highest priority.

part proofs/watch

must not panic

import ./course { HillFigures, Kilometre, Millis, Pace, Seconds, steeper_is_harder }
import ./rules/watch as watch_rules { fewest_times_s, is_rounded_fairly, nearest_total_s }
import ./top_up { top_up }

pub data WatchPlan {
  times_s: List<Seconds>,  // `times_s[i]` is the plan's `times_ms[i]`, rounded down or up.
  finish_ms: Millis,       // The elapsed time plus those seconds.
}

// There are fewer different climbs than this, so any climb counts for less than an odd millisecond.
const priority_per_ms = 2048

const priority_limit = 1000 * priority_per_ms

type Priority = Int where 0 <= it <= priority_limit

// The choice for one time. A priority of 0 means that there's none, and it stays at `least_s`.
data Rounding { least_s: Seconds, priority: Priority }

// Of equal odd milliseconds, those with more climb come first, or a flatter kilometre could end up
// the slower.
fn Rounding.of(km: Kilometre, time_ms: Millis, limit_ms: i128) -> Rounding {
  down_s = time_ms / 1000
  odd_ms = time_ms % 1000
  if odd_ms == 0 { return Rounding { least_s: down_s, priority: 0 } }

  // The runner runs to the watch, so its times have to keep to the limits too.
  if down_s * 1000 < limit_ms { return Rounding { least_s: down_s + 1, priority: 0 } }

  Rounding { least_s: down_s, priority: odd_ms * priority_per_ms + km.climb_m }
}

// The time if every priority above the cutoff is rounded up.
fn Rounding.seconds_at(self, cutoff: Priority) -> i128 {
  i128(@least_s) + if @priority > cutoff { 1 } else { 0 }
}

// Rounds the times of these kilometres. Returns none if the finish would be too large to represent.
pub fn round_times(
  kilometres: [Kilometre],
  times_ms: [Millis],
  elapsed_ms: Millis,
  cap: Pace,
  hills: HillFigures?,
) -> WatchPlan? {
  proved require times_ms.size == kilometres.size
  proved require every i, km in kilometres { times_ms[i] >= km.limit_ms(cap, hills) }
  spec due_ms = elapsed_ms + 1000 * nearest_total_s(kilometres, times_ms, cap, hills)
  claim (result is none) == (due_ms > Int.max_value())
  claim if result is some(watch) {
    watch.finish_ms == elapsed_ms + 1000 * watch.times_s.sum() == due_ms
      and is_rounded_fairly(kilometres, times_ms, watch.times_s, cap, hills)
  }

  roundings = List.filled_by(kilometres.size, i => {
    Rounding.of(kilometres[i], times_ms[i], kilometres[i].limit_ms(cap, hills))
  })

  proof totals_are_in_reach(kilometres, times_ms, cap, hills, roundings)
  aim_s = times_ms.sum(time => i128(time)) / 1000
  total_s = max(aim_s, roundings.sum(rounding => i128(rounding.least_s)))
  finish_ms = try Millis.of(elapsed_ms + total_s * 1000)
  times_s = round_to(Int(total_s), roundings)
  proof rounds_by_the_rules(kilometres, times_ms, cap, hills, roundings, times_s)
  WatchPlan { times_s, finish_ms }
}

// Rounds up by priority, and then earliest first, until the times add up to the total.
fn round_to(total_s: Seconds, roundings: [Rounding]) -> List<Seconds> {
  proved require total_at(priority_limit, roundings) <= total_s <= total_at(0, roundings)
  claim result.sum() == total_s and is_by_priority(roundings, result)

  var low: Priority = 0, high: Priority = priority_limit
  while high - low > 1 {
    invariant low < high and total_at(high, roundings) <= total_s <= total_at(low, roundings)
    decreases high - low

    middle = low + (high - low) / 2
    total_there_s = roundings.sum(rounding => rounding.seconds_at(middle))
    if total_there_s <= total_s { high = middle } else { low = middle }
  }

  var times = roundings.map(rounding => rounding.seconds_at(high))
  most = roundings.map(rounding => rounding.seconds_at(low))
  top_up(edit times, most, total_s)
  times.map(time => Seconds(time))
}

spec fn total_at(cutoff: Priority, roundings: [Rounding]) -> Int {
  roundings.sum(rounding => rounding.seconds_at(cutoff))
}

// Whether a time is only raised once all those with a higher priority are, and the earlier ones
// with the same.
spec fn is_by_priority(roundings: [Rounding], times_s: [Seconds]) -> Bool {
  times_s.size == roundings.size
    and (every i, a in roundings { a.least_s <= times_s[i] <= a.seconds_at(0) })
    and every i, a in roundings {
      every j, b in roundings {
        if times_s[j] > b.least_s
            and (a.priority > b.priority or (a.priority == b.priority and i < j)) {
          times_s[i] > a.least_s
        }
      }
    }
}
