// The rules for a plan with hill figures, from README.md's "Planning by effort". They use none of
// the planner's figures or helpers, so that a slip there can't change the rules too.

import ../course { HillFigures, Kilometre, Millis, Pace }
import ./course as course_rules { stated_effort }
import ./sharing { fair_pace_ns, is_near }

// Whether there's one pace for the flat, at which each of these kilometres has its length times its
// effort. The pace is in ten-thousandths of a millisecond for each 1,000 metres.
pub spec fn is_shared_by_effort(
  kilometres: [Kilometre],
  times_ms: [Millis],
  cap: Pace,
  hills: HillFigures,
) -> Bool {
  times_ms.size == kilometres.size and any flat_pace: i128 {
    every i, km in kilometres { has_its_effort(km, times_ms[i], flat_pace, cap, hills) }
  }
}

pub spec fn has_its_effort(
  km: Kilometre,
  time_ms: Int,
  flat_pace: Int,
  cap: Pace,
  hills: HillFigures,
) -> Bool {
  fair_ms = flat_pace * km.length_m * stated_effort(km, hills) / (10_000 * 1000 * 10_000)
  is_near(time_ms, fair_ms, km.limit_ms(cap, hills))
}

// Whether there's one rate for all of these kilometres, at which each has its share of the
// difference from its time in `first_ms`.
pub spec fn is_shared_from(
  first_ms: [Millis],
  kilometres: [Kilometre],
  times_ms: [Millis],
  cap: Pace,
  hills: HillFigures,
) -> Bool {
  first_ms.size == times_ms.size == kilometres.size and any rate: i128 {
    every i, km in kilometres {
      has_its_share_from(first_ms[i], km, times_ms[i], rate, cap, hills)
    }
  }
}

pub spec fn has_its_share_from(
  first_ms: Int,
  km: Kilometre,
  time_ms: Int,
  rate: Int,
  cap: Pace,
  hills: HillFigures,
) -> Bool {
  fair_ms = (first_ms * 1_000_000_000 + fair_pace_ns(km, 0, rate) * km.length_m) / 1_000_000_000
  is_near(time_ms, fair_ms, km.limit_ms(cap, hills))
}

// Whether no time is longer than the one in the same place in `most_ms`.
pub spec fn are_no_longer(times_ms: [Millis], most_ms: [Millis]) -> Bool {
  times_ms.size == most_ms.size and every i in 0..times_ms.size { times_ms[i] <= most_ms[i] }
}
