// README.md's "How time is shared" and "Planning by effort", as rules for claims. They use none of
// the planners' figures or helpers, so that a slip there can't change the rules too.

import ./course { HillFigures, Kilometre, Millis, Pace, stated_effort }

// Whether there's one rate for all of these kilometres, at which each has its share of the
// difference from the even pace. `even_ns` is that pace, in nanoseconds for each 1,000 metres.
pub spec fn is_shared_by_grade(
  kilometres: [Kilometre],
  times_ms: [Millis],
  even_ns: Int,
  cap: Pace,
) -> Bool {
  times_ms.size == kilometres.size and any rate: i128 {
    every i, km in kilometres { has_its_share(km, times_ms[i], even_ns, rate, cap) }
  }
}

// Whether `time_ms` is within a millisecond of the time that the rate gives, unless the cap needs
// longer.
pub spec fn has_its_share(km: Kilometre, time_ms: Int, even_ns: Int, rate: Int, cap: Pace) -> Bool {
  fair_ms = fair_pace_ns(km, even_ns, rate) * km.length_m / 1_000_000_000
  is_near(time_ms, fair_ms, km.fastest_ms(cap))
}

// Whether there's one pace for the flat, at which each of these kilometres has its length times its
// effort. The pace is in ten-thousandths of a millisecond for each 1,000 metres.
pub spec fn is_shared_by_effort(
  kilometres: [Kilometre],
  times_ms: [Millis],
  cap: Pace,
  hills: HillFigures,
) -> Bool {
  times_ms.size == kilometres.size and any flat_pace: i128 {
    every i, km in kilometres { has_its_effort(km, times_ms[i], flat_pace, cap, hills) }
  }
}

pub spec fn has_its_effort(
  km: Kilometre,
  time_ms: Int,
  flat_pace: Int,
  cap: Pace,
  hills: HillFigures,
) -> Bool {
  fair_ms = flat_pace * km.length_m * stated_effort(km, hills) / (10_000 * 1000 * 10_000)
  is_near(time_ms, fair_ms, km.limit_ms(cap, hills))
}

// Whether there's one rate for all of these kilometres, at which each has its share of the
// difference from its time in `first_ms`.
pub spec fn is_shared_from(
  first_ms: [Millis],
  kilometres: [Kilometre],
  times_ms: [Millis],
  cap: Pace,
  hills: HillFigures,
) -> Bool {
  first_ms.size == times_ms.size == kilometres.size and any rate: i128 {
    every i, km in kilometres {
      has_its_share_from(first_ms[i], km, times_ms[i], rate, cap, hills)
    }
  }
}

pub spec fn has_its_share_from(
  first_ms: Int,
  km: Kilometre,
  time_ms: Int,
  rate: Int,
  cap: Pace,
  hills: HillFigures,
) -> Bool {
  fair_ms = (first_ms * 1_000_000_000 + fair_pace_ns(km, 0, rate) * km.length_m) / 1_000_000_000
  is_near(time_ms, fair_ms, km.limit_ms(cap, hills))
}

spec fn is_near(time_ms: Int, fair_ms: Int, limit_ms: Int) -> Bool {
  max(fair_ms - 1, limit_ms) <= time_ms <= max(fair_ms + 1, limit_ms)
}

// Whether no time is longer than the one in the same place in `most_ms`.
pub spec fn are_no_longer(times_ms: [Millis], most_ms: [Millis]) -> Bool {
  times_ms.size == most_ms.size and every i in 0..times_ms.size { times_ms[i] <= most_ms[i] }
}

// The rate is how many nanoseconds a pace moves for each hundredth of a flat kilometre's share.
// It's negative when time is being made up.
pub spec fn fair_pace_ns(km: Kilometre, even_ns: Int, rate: Int) -> Int {
  tenths_of_a_percent = min(max(km.climb_m * 1000 / km.length_m, -90), 90)
  share = if rate < 0 { 100 - tenths_of_a_percent } else { 100 + tenths_of_a_percent }
  even_ns + rate * share
}
