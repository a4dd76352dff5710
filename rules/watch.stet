// The rules for a watch, from README.md's "Whole seconds for a watch". They use none of
// watch.stet's figures or helpers, so that a slip there can't change the rules too.

import ../course { HillFigures, Kilometre, Millis, Pace, Seconds }

// The planned total with its odd milliseconds dropped, or the least that the limits allow if that's
// more.
pub spec fn nearest_total_s(
  kilometres: [Kilometre],
  times_ms: [Millis],
  cap: Pace,
  hills: HillFigures?,
) -> Int {
  if times_ms.size != kilometres.size { return 0 }

  max(times_ms.sum() / 1000, fewest_times_s(kilometres, times_ms, cap, hills).sum())
}

// Each time rounded down, or up if that would beat its limit.
pub spec fn fewest_times_s(
  kilometres: [Kilometre],
  times_ms: [Millis],
  cap: Pace,
  hills: HillFigures?,
) -> [Int] {
  if times_ms.size != kilometres.size { return [] }

  range_list(0, kilometres.size).map(i => fewest_s(kilometres[i], times_ms[i], cap, hills))
}

spec fn fewest_s(km: Kilometre, time_ms: Int, cap: Pace, hills: HillFigures?) -> Int {
  max(time_ms / 1000, (km.limit_ms(cap, hills) + 999) / 1000)
}

// Whether each time is rounded down or up, within its limit, and the right ones are rounded up.
pub spec fn is_rounded_fairly(
  kilometres: [Kilometre],
  times_ms: [Millis],
  times_s: [Seconds],
  cap: Pace,
  hills: HillFigures?,
) -> Bool {
  times_s.size == times_ms.size == kilometres.size
    and (every i in 0..times_s.size { -1000 < 1000 * times_s[i] - times_ms[i] < 1000 })
    and (every i, km in kilometres { 1000 * times_s[i] >= km.limit_ms(cap, hills) })
    and prefers_odd_ms(kilometres, times_ms, times_s, cap, hills)
    and keeps_the_order(kilometres, times_ms, times_s)
}

// Whether no time is rounded down while one with fewer odd milliseconds is rounded up, unless that
// one's limit needs it.
spec fn prefers_odd_ms(
  kilometres: [Kilometre],
  times_ms: [Millis],
  times_s: [Seconds],
  cap: Pace,
  hills: HillFigures?,
) -> Bool {
  times_s.size == times_ms.size == kilometres.size and every down in 0..kilometres.size {
    every up, km in kilometres {
      if 1000 * times_s[down] < times_ms[down]
          and times_s[up] > fewest_s(km, times_ms[up], cap, hills) {
        times_ms[up] % 1000 >= times_ms[down] % 1000
      }
    }
  }
}

// Whether, of two kilometres of equal length, the one with more climb, or the earlier of two with
// the same, has as many seconds if it had as many milliseconds.
spec fn keeps_the_order(kilometres: [Kilometre], times_ms: [Millis], times_s: [Seconds]) -> Bool {
  times_s.size == times_ms.size == kilometres.size and every i, a in kilometres {
    every j, b in kilometres {
      if a.length_m == b.length_m
          and (a.climb_m > b.climb_m or (a.climb_m == b.climb_m and i < j))
          and times_ms[i] >= times_ms[j] {
        times_s[i] >= times_s[j]
      }
    }
  }
}
