// Why the first plan, and each plan that's made from it, keep the climbs in order and have their
// shares.

part of first_plan

proof fn starts_by_the_rules(
  course: [Kilometre],
  cap: Pace,
  hills: HillFigures,
  level: Level,
  times: [Millis],
) {
  require level < level_limit, times.size == course.size
  require every i, km in course { is_rounded_at(level, effort_leg(km, cap, hills), times[i]) }
  claim climbs_are_never_faster(course, times)
  claim is_shared_by_effort(course, times, cap, hills)

  prove every i, a in course {
    every j, b in course {
      if a.length_m == b.length_m and a.climb_m > b.climb_m { times[i] >= times[j] }
    }
  } by {
    if a.length_m == b.length_m and a.climb_m > b.climb_m {
      steeper_is_harder(b, a, cap, hills)
      is_no_faster(effort_leg(b, cap, hills), level + 1, effort_leg(a, cap, hills), level)
    }
  }

  // The level is the pace for the flat.
  prove every i, km in course { has_its_effort(km, times[i], level, cap, hills) } by {
    is_near_its_effort(km, times[i], level, cap, hills)
  }
}

proof fn is_near_its_effort(km: Kilometre, time: Int, level: Level, cap: Pace, hills: HillFigures) {
  require is_rounded_at(level, effort_leg(km, cap, hills), time)
  claim has_its_effort(km, time, level, cap, hills)

  leg = effort_leg(km, cap, hills)
  fair = level * leg.step_up
  prove fair - ticks_per_ms <= leg.ticks_at(level)
    and leg.ticks_at(level + 1) <= fair + ticks_per_ms
}

// At this level even the leg that lags furthest has reached its start. The one that leads furthest
// is 4,001 steps of 19,000,000 ticks past it at most, which is less than a millisecond.
const unmoved: Level = largest_lead

proof fn goes_on_by_the_rules(plan: FirstPlan, km_done: Size, level: Level, times: [Millis]) {
  require level < level_limit, km_done + times.size == plan.course.size
  require every i, time in times { is_rounded_at(level, plan.leg(km_done + i), time) }
  require every j in 0..times.size {
    every i in 0..j {
      if plan.leg(km_done + i) == plan.leg(km_done + j) { 0 <= times[i] - times[j] <= 1 }
    }
  }

  spec left = plan.course[km_done..]
  spec first_ms = plan.times_ms[km_done..]
  claim climbs_are_never_faster(left, times)
  claim ties_go_to_the_earlier(left, times)
  claim is_shared_from(first_ms, left, times, plan.cap, plan.hills)
  claim are_no_longer(times, first_ms) or are_no_longer(first_ms, times)

  prove every i, a in left {
    every j, b in left {
      if a.length_m == b.length_m and a.climb_m > b.climb_m { times[i] >= times[j] }
    }
  } by {
    if a.length_m == b.length_m and a.climb_m > b.climb_m {
      steeper_is_harder(b, a, plan.cap, plan.hills)
      steeper_is_no_faster(b, plan.leg(km_done + j), level + 1, a, plan.leg(km_done + i), level)
    }
  }

  prove every j in 0..left.size {
    every i in 0..j {
      if left[i] == left[j] { 0 <= times[i] - times[j] <= 1 }
    }
  } by {
    if left[i] == left[j] { ties_stay_close(plan, km_done + i, km_done + j, level) }
  }

  prove every i, km in left {
    has_its_share_from(first_ms[i], km, times[i], level, plan.cap, plan.hills)
  } by {
    is_near_the_rate(km, plan.leg(km_done + i), level)
  }

  prove every i, time in times {
    if level < unmoved { time <= first_ms[i] } else { time >= first_ms[i] }
  } by {
    moves_one_way(plan, km_done + i, level, time)
  }
}

// Equal kilometres have the same leg, unless only the earlier was topped up. Then it's a
// millisecond slower and a level behind, so its least is no less than the later one's most.
proof fn ties_stay_close(plan: FirstPlan, i: Size, j: Size, level: Level) {
  require i < j < plan.course.size, plan.course[i] == plan.course[j], level < level_limit

  spec earlier = plan.leg(i)
  spec later = plan.leg(j)
  claim earlier == later
    or (later.time_at(level + 1) <= earlier.time_at(level)
      and earlier.time_at(level + 1) <= later.time_at(level) + 1)

  if plan.times_ms[i] == plan.times_ms[j] { return }
  first = effort_leg(plan.course[i], plan.cap, plan.hills)
  prove first.time_at(plan.level + 1) <= first.time_at(plan.level) + 1
  prove earlier == Leg { ..later, start: later.start + ticks_per_ms, lead: later.lead - 1 }
}

proof fn moves_one_way(plan: FirstPlan, at: Size, level: Level, time: Int) {
  require at < plan.course.size, is_rounded_at(level, plan.leg(at), time)
  claim if level < unmoved { time <= plan.times_ms[at] } else { time >= plan.times_ms[at] }

  leg = plan.leg(at)

  // Every leg has its first time at the same level, and a higher level is never faster.
  prove leg.time_at(unmoved) == plan.times_ms[at]
  if level < unmoved { is_no_faster(leg, level + 1, leg, unmoved) }
}
