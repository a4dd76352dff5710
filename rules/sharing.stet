// The rules that both planners keep, from README.md's "How time is shared". They use none of the
// planners' figures or helpers, so that a slip there can't change the rules too.

import ../course { Kilometre, Millis }

// Whether, of any two kilometres of equal length, the one with more climb has at least as long.
pub spec fn climbs_are_never_faster(kilometres: [Kilometre], times_ms: [Millis]) -> Bool {
  times_ms.size == kilometres.size and every i, a in kilometres {
    every j, b in kilometres {
      if a.length_m == b.length_m and a.climb_m > b.climb_m { times_ms[i] >= times_ms[j] }
    }
  }
}

// Whether, of any two kilometres of equal length and climb, the earlier has the same time as the
// later, or a millisecond more.
pub spec fn ties_go_to_the_earlier(kilometres: [Kilometre], times_ms: [Millis]) -> Bool {
  times_ms.size == kilometres.size and every j in 0..kilometres.size {
    every i in 0..j {
      if kilometres[i] == kilometres[j] { 0 <= times_ms[i] - times_ms[j] <= 1 }
    }
  }
}

// The rate is how many nanoseconds a pace moves for each hundredth of a flat kilometre's share.
// It's negative when time is being made up.
pub spec fn fair_pace_ns(km: Kilometre, even_ns: Int, rate: Int) -> Int {
  tenths_of_a_percent = min(max(km.climb_m * 1000 / km.length_m, -90), 90)
  share = if rate < 0 { 100 - tenths_of_a_percent } else { 100 + tenths_of_a_percent }
  even_ns + rate * share
}

// Whether `time_ms` is within a millisecond of its fair time, unless its limit needs longer.
pub spec fn is_near(time_ms: Int, fair_ms: Int, limit_ms: Int) -> Bool {
  max(fair_ms - 1, limit_ms) <= time_ms <= max(fair_ms + 1, limit_ms)
}
