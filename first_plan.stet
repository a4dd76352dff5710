// Plans a race from an even effort, for a runner who has given their hill figures.

part proofs/first_plan

must not panic

import ./course { HillFigures, Kilometre, Millis, Pace, steeper_is_harder }
import ./legs {
  Leg, Level, fit, is_no_faster, is_rounded_at, largest_lead, level_limit, ticks_per_ms,
}
import ./rules/first_plan as first_plan_rules {
  are_no_longer, has_its_effort, has_its_share_from, is_shared_by_effort, is_shared_from,
}
import ./rules/sharing as sharing_rules { climbs_are_never_faster, ties_go_to_the_earlier }
import ./sharing { graded_leg, is_near_the_rate, steeper_is_no_faster }

// The plan that's given before any split.
pub type FirstPlan {
  pub readonly course: List<Kilometre>,
  pub readonly cap: Pace,
  pub readonly hills: HillFigures,
  pub readonly times_ms: List<Millis>,
  level: Level,  // The times were rounded down at this level, and then some were topped up.
}
  claim @level < level_limit and @times_ms.size == @course.size
  claim every i, km in @course {
    is_rounded_at(@level, effort_leg(km, @cap, @hills), @times_ms[i])
  }
  claim @times_ms.sum() <= Int.max_value()
  claim climbs_are_never_faster(@course, @times_ms)
  claim ties_go_to_the_earlier(@course, @times_ms)

// Shares the target by length times effort, as far as the limits allow. Returns none if the finish
// would be too large to represent.
pub fn FirstPlan.of(
  course: [Kilometre],
  target_ms: Millis,
  cap: Pace,
  hills: HillFigures,
) -> FirstPlan? {
  spec total_limit_ms = course.sum(km => km.limit_ms(cap, hills))
  claim (result is none) == (total_limit_ms > Int.max_value())
  claim if result is some(plan) {
    plan.course == course
      and plan.cap == cap
      and plan.hills == hills
      and (course.is_empty() or plan.times_ms.sum() == max(target_ms, total_limit_ms))
      and is_shared_by_effort(course, plan.times_ms, cap, hills)
  }

  finish_ms = try Millis.of(max(target_ms, course.sum(km => km.limit_ms(cap, hills))))
  shared = fit(finish_ms, course.map(km => effort_leg(km, cap, hills)))
  proof starts_by_the_rules(course, cap, hills, shared.level, shared.times_ms)
  FirstPlan { course, cap, hills, times_ms: shared.times_ms, level: shared.level }
}

// When a runner who kept to this plan would have finished this many kilometres.
pub fn FirstPlan.due_ms(self, km_done: Size) -> Millis {
  proved require km_done <= @course.size

  prove @times_ms[..km_done].sum() <= @times_ms.sum()
  @times_ms[..km_done].sum()
}

// Returns a time for each kilometre that's left, starting from its time in this plan. The budget
// has to be enough to run them all at their limits.
pub fn FirstPlan.replan(self, km_done: Size, budget_ms: Millis) -> List<Millis> {
  proved require km_done <= @course.size
  proved require budget_ms >= @course[km_done..].sum(km => km.limit_ms(@cap, @hills))
  spec kilometres = @course[km_done..]
  spec first_ms = @times_ms[km_done..]
  claim result.size == kilometres.size
  claim kilometres.is_empty() or result.sum() == budget_ms
  claim every i, km in kilometres { result[i] >= km.limit_ms(@cap, @hills) }
  claim climbs_are_never_faster(kilometres, result)
  claim ties_go_to_the_earlier(kilometres, result)
  claim is_shared_from(first_ms, kilometres, result, @cap, @hills)
  claim are_no_longer(result, first_ms) or are_no_longer(first_ms, result)

  left = List.filled_by(@course.size - km_done, i => @leg(km_done + i))
  shared = fit(budget_ms, left)
  proof goes_on_by_the_rules(self, km_done, shared.level, shared.times_ms)
  shared.times_ms
}

// A kilometre that was topped up lags by a level, or it could get a second odd millisecond before
// an equal one had any. The climb counts twice, so that a hillier one still leads.
fn FirstPlan.leg(self, at: Size) -> Leg {
  require at < @course.size

  km = @course[at]
  was_topped_up = @times_ms[at] > effort_leg(km, @cap, @hills).time_at(@level)
  lead = 2 * km.climb_m - if was_topped_up { 1 } else { 0 }
  graded_leg(km, i128(@times_ms[at]) * ticks_per_ms, lead, km.limit_ms(@cap, @hills))
}

// Its time grows from nothing, in proportion to length times effort. Leading by the climb keeps
// climbs in order when their efforts are equal, and moves a time by 0.4 ms at most.
fn effort_leg(km: Kilometre, cap: Pace, hills: HillFigures) -> Leg {
  step = km.length_m * km.effort(hills)
  Leg {
    start: 0,
    step_down: step,
    step_up: step,
    lead: km.climb_m,
    limit_ms: km.limit_ms(cap, hills),
  }
}
