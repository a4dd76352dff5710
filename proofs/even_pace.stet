// Why each plan that's made from an even pace keeps the climbs in order, and has its shares.

part of even_pace

proof fn goes_on_by_the_rules(
  plan: EvenPace,
  kilometres: [Kilometre],
  level: Level,
  times: [Millis],
) {
  require level < level_limit, times.size == kilometres.size
  require every i, km in kilometres { is_rounded_at(level, plan.leg(km), times[i]) }
  claim climbs_are_never_faster(kilometres, times)
  claim is_shared_by_grade(kilometres, times, plan.pace_ns, plan.cap)

  // A hillier kilometre's least is no less than a flatter one's most, so any top-up keeps the
  // order.
  prove every i, a in kilometres {
    every j, b in kilometres {
      if a.length_m == b.length_m and a.climb_m > b.climb_m { times[i] >= times[j] }
    }
  } by {
    if a.length_m == b.length_m and a.climb_m > b.climb_m {
      steeper_is_no_faster(b, plan.leg(b), level + 1, a, plan.leg(a), level)
    }
  }

  // The level is the rate at which every kilometre has its share.
  prove every i, km in kilometres {
    has_its_share(km, times[i], plan.pace_ns, level, plan.cap)
  } by {
    is_near_the_rate(km, plan.leg(km), level)
  }
}
