// Why legs that share by grade keep the climbs in order, and have their shares.

part of sharing

// Of two graded legs of equal length, the one with more climb stays the slower.
pub proof fn steeper_is_no_faster(
  km_a: Kilometre,
  a: Leg,
  level_a: Level,
  km_b: Kilometre,
  b: Leg,
  level_b: Level,
) {
  require a == graded_leg(km_a, a.start, a.lead, a.limit_ms)
  require b == graded_leg(km_b, b.start, b.lead, b.limit_ms)
  require km_a.length_m == km_b.length_m, km_a.climb_m <= km_b.climb_m
  require a.start <= b.start, a.limit_ms <= b.limit_ms, level_a + a.lead <= level_b + b.lead
  claim a.time_at(level_a) <= b.time_at(level_b)

  is_no_faster(a, level_a, b, level_b)
}

// A lead moves a graded leg by well under a millisecond from where the level alone would put it.
pub proof fn is_near_the_rate(km: Kilometre, leg: Leg, level: Level) {
  require level < level_limit, leg == graded_leg(km, leg.start, leg.lead, leg.limit_ms)

  spec moved = fair_pace_ns(km, 0, level) * km.length_m * ticks_per_m
  claim leg.start + moved - ticks_per_ms <= leg.ticks_at(level)
  claim leg.ticks_at(level + 1) <= leg.start + moved + ticks_per_ms

  prove moved == level * if level < 0 { leg.step_down } else { leg.step_up }
}
