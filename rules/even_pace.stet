// The rules for a plan without hill figures, from README.md's "How time is shared". They use none
// of the planner's figures or helpers, so that a slip there can't change the rules too.

import ../course { Kilometre, Millis, Pace }
import ./sharing { fair_pace_ns, is_near }

// Whether there's one rate for all of these kilometres, at which each has its share of the
// difference from the even pace. `even_ns` is that pace, in nanoseconds for each 1,000 metres.
pub spec fn is_shared_by_grade(
  kilometres: [Kilometre],
  times_ms: [Millis],
  even_ns: Int,
  cap: Pace,
) -> Bool {
  times_ms.size == kilometres.size and any rate: i128 {
    every i, km in kilometres { has_its_share(km, times_ms[i], even_ns, rate, cap) }
  }
}

pub spec fn has_its_share(km: Kilometre, time_ms: Int, even_ns: Int, rate: Int, cap: Pace) -> Bool {
  fair_ms = fair_pace_ns(km, even_ns, rate) * km.length_m / 1_000_000_000
  is_near(time_ms, fair_ms, km.fastest_ms(cap))
}
