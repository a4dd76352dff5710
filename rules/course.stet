// The rules for one kilometre's effort and limit. They use none of course.stet's figures or
// helpers, so that a slip there can't change the rules too.

import ../course { HillFigures, Kilometre }

// Whether running `km` in `time_ms` is no faster than `cap`.
pub spec fn is_within_cap(km: Kilometre, time_ms: Int, cap: Int) -> Bool {
  time_ms * 1000 >= cap * km.length_m
}

// Whether `time_ms` is within the cap, and with hill figures, within the cap times a climb's
// effort.
pub spec fn is_within_limit(km: Kilometre, time_ms: Int, cap: Int, hills: HillFigures?) -> Bool {
  if hills is some(figures) and km.climb_m > 0 {
    return time_ms * 1000 * 10_000 >= cap * km.length_m * stated_effort(km, figures)
  }

  is_within_cap(km, time_ms, cap)
}

// README.md's effort, in ten-thousandths.
pub spec fn stated_effort(km: Kilometre, hills: HillFigures) -> Int {
  tenths_of_a_percent = km.climb_m.abs() * 1000 / km.length_m
  if km.climb_m > 0 {
    10_000 + hills.up * min(tenths_of_a_percent, 300)
  } else {
    10_000 - hills.down * min(tenths_of_a_percent, 90)
  }
}
