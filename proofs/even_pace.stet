// Why times that were fitted to an even pace's legs keep the climbs in order, and have their
// shares.

part of spread

proof fn keeps_the_rules(pacing: Pacing, kilometres: [Kilometre], level: Level, times: [Millis]) {
  require level < level_limit, times.size == kilometres.size
  require every i, km in kilometres { is_rounded_at(level, pacing.leg(km), times[i]) }
  claim climbs_are_never_faster(kilometres, times)
  claim is_shared_by_grade(kilometres, times, pacing.even, pacing.cap)

  // A hillier kilometre's least is no less than a flatter one's most, so any top-up keeps the
  // order.
  prove every i, a in kilometres {
    every j, b in kilometres {
      if a.length_m == b.length_m and a.climb_m > b.climb_m { times[i] >= times[j] }
    }
  } by {
    if a.length_m == b.length_m and a.climb_m > b.climb_m {
      steeper_is_no_faster(b, pacing.leg(b), level + 1, a, pacing.leg(a), level)
    }
  }

  // The level is the rate at which every kilometre has its share.
  prove every i, km in kilometres {
    has_its_share(km, times[i], pacing.even, level, pacing.cap)
  } by {
    is_near_the_rate(km, pacing.leg(km), level)
  }
}

// Of two graded legs of equal length, the one with more climb stays the slower.
pub proof fn steeper_is_no_faster(
  km_a: Kilometre,
  a: Leg,
  level_a: Level,
  km_b: Kilometre,
  b: Leg,
  level_b: Level,
) {
  require a == graded_leg(km_a, a.start, a.lead, a.limit_ms)
  require b == graded_leg(km_b, b.start, b.lead, b.limit_ms)
  require km_a.length_m == km_b.length_m, km_a.climb_m <= km_b.climb_m
  require a.start <= b.start, a.limit_ms <= b.limit_ms, level_a + a.lead <= level_b + b.lead
  claim a.time_at(level_a) <= b.time_at(level_b)

  is_no_faster(a, level_a, b, level_b)
}

// A lead moves a graded leg by well under a millisecond from where the level alone would put it.
pub proof fn is_near_the_rate(km: Kilometre, leg: Leg, level: Level) {
  require level < level_limit, leg == graded_leg(km, leg.start, leg.lead, leg.limit_ms)
  claim leg.start + fair_pace_ns(km, 0, level) * km.length_m * 100 - ticks_per_ms
    <= leg.ticks_at(level)
  claim leg.ticks_at(level + 1)
    <= leg.start + fair_pace_ns(km, 0, level) * km.length_m * 100 + ticks_per_ms

  prove fair_pace_ns(km, 0, level) * km.length_m * 100
    == level * if level < 0 { leg.step_down } else { leg.step_up }
}
