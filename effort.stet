// Plans a race by effort, for a runner who has given their hill figures.

must not panic

import ./course { HillFigures, Kilometre, Millis, Pace }
import ./legs { Leg, Level, fit, ticks_per_ms }
import ./spread { graded_leg }

// The plan that's given before any split.
pub type FirstPlan {
  pub readonly course: List<Kilometre>,
  pub readonly cap: Pace,
  pub readonly hills: HillFigures,
  pub readonly times_ms: List<Millis>,
  level: Level,  // The times were rounded down at this level, and then some were topped up.
}

// Shares the target by length times effort, as far as the limits allow. Returns none if the finish
// would be too large to represent.
pub fn FirstPlan.of(
  course: [Kilometre],
  target_ms: Millis,
  cap: Pace,
  hills: HillFigures,
) -> FirstPlan? {
  fastest_ms = try Millis.of(course.sum(km => km.limit_ms(cap, hills)))
  shared = fit(max(target_ms, fastest_ms), course.map(km => effort_leg(km, cap, hills)))
  FirstPlan { course, cap, hills, times_ms: shared.times_ms, level: shared.level }
}

// Returns a time for each kilometre that's left, starting from its time in this plan. The budget
// has to be enough to run them all at their limits.
pub fn FirstPlan.replan(self, km_done: Size, budget_ms: Millis) -> List<Millis> {
  proved require km_done <= @course.size
  proved require budget_ms >= @course[km_done..].sum(km => km.limit_ms(@cap, @hills))

  left = List.filled_by(@course.size - km_done, i => @leg(km_done + i))
  fit(budget_ms, left).times_ms
}

// A kilometre that was topped up lags by a level, or it could get a second odd millisecond before
// an equal one had any. The climb counts twice, so that a hillier one still leads.
fn FirstPlan.leg(self, at: Size) -> Leg {
  require at < @course.size

  km = @course[at]
  was_topped_up = @times_ms[at] > effort_leg(km, @cap, @hills).time_at(@level)
  lead = 2 * km.climb_m - if was_topped_up { 1 } else { 0 }
  graded_leg(km, i128(@times_ms[at]) * ticks_per_ms, lead, km.limit_ms(@cap, @hills))
}

// Its time grows from nothing, in proportion to length times effort. Leading by the climb keeps
// climbs in order when their efforts are equal, and moves a time by 0.4 ms at most.
fn effort_leg(km: Kilometre, cap: Pace, hills: HillFigures) -> Leg {
  step = km.length_m * km.effort(hills)
  Leg {
    start: 0,
    step_down: step,
    step_up: step,
    lead: km.climb_m,
    limit_ms: km.limit_ms(cap, hills),
  }
}
