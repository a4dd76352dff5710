// README.md's "How time is shared", as a rule for claims. It uses none of spread.stet's figures or
// helpers, so that a slip there can't change the rule too.

import ./course { Kilometre, Millis, Pace }

// Whether there's one rate for all of these kilometres, at which each has its share of the
// difference from the even pace. `even_ns` is that pace, in nanoseconds for each 1,000 metres.
pub spec fn is_shared_by_grade(
  kilometres: [Kilometre],
  times_ms: [Millis],
  even_ns: Int,
  cap: Pace,
) -> Bool {
  times_ms.size == kilometres.size and any rate: i128 {
    every i, km in kilometres { has_its_share(km, times_ms[i], even_ns, rate, cap) }
  }
}

// Whether `time_ms` is within a millisecond of the time that the rate gives, unless the cap needs
// longer.
pub spec fn has_its_share(km: Kilometre, time_ms: Int, even_ns: Int, rate: Int, cap: Pace) -> Bool {
  fair_ms = fair_pace_ns(km, even_ns, rate) * km.length_m / 1_000_000_000
  fastest_ms = km.fastest_ms(cap)
  max(fair_ms - 1, fastest_ms) <= time_ms <= max(fair_ms + 1, fastest_ms)
}

// The rate is how many nanoseconds a pace moves for each hundredth of a flat kilometre's share.
// It's negative when time is being made up.
pub spec fn fair_pace_ns(km: Kilometre, even_ns: Int, rate: Int) -> Int {
  tenths_of_a_percent = min(max(km.climb_m * 1000 / km.length_m, -90), 90)
  share = if rate < 0 { 100 - tenths_of_a_percent } else { 100 + tenths_of_a_percent }
  even_ns + rate * share
}
