// Why rounding up by priority keeps the rules for whole seconds.

part of watch

spec fn are_roundings_of(
  kilometres: [Kilometre],
  times_ms: [Millis],
  cap: Pace,
  hills: HillFigures?,
  roundings: [Rounding],
) -> Bool {
  roundings.size == times_ms.size == kilometres.size and every i, km in kilometres {
    times_ms[i] >= km.limit_ms(cap, hills)
      and roundings[i] == Rounding.of(km, times_ms[i], km.limit_ms(cap, hills))
  }
}

// Rounding every time up would reach the planned total, so the aim never needs more than that.
proof fn totals_are_in_reach(
  kilometres: [Kilometre],
  times_ms: [Millis],
  cap: Pace,
  hills: HillFigures?,
  roundings: [Rounding],
) {
  require are_roundings_of(kilometres, times_ms, cap, hills, roundings)
  claim total_at(priority_limit, roundings)
    == fewest_times_s(kilometres, times_ms, cap, hills).sum()
  claim total_at(priority_limit, roundings) <= total_at(0, roundings)
  claim times_ms.sum() <= 1000 * total_at(0, roundings)

  prove every i, rounding in roundings { times_ms[i] <= 1000 * rounding.seconds_at(0) }
}

proof fn rounds_by_the_rules(
  kilometres: [Kilometre],
  times_ms: [Millis],
  cap: Pace,
  hills: HillFigures?,
  roundings: [Rounding],
  times_s: [Seconds],
) {
  require are_roundings_of(kilometres, times_ms, cap, hills, roundings)
  require is_by_priority(roundings, times_s)
  claim is_rounded_fairly(kilometres, times_ms, times_s, cap, hills)

  // If a flatter kilometre has to be rounded up, so does a hillier one in the same second.
  prove every a in kilometres {
    every b in kilometres {
      if a.length_m == b.length_m and a.climb_m <= b.climb_m {
        a.limit_ms(cap, hills) <= b.limit_ms(cap, hills)
      }
    }
  } by {
    if hills is some(figures) { steeper_is_harder(a, b, cap, figures) }
  }
}
