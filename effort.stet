// Plans a race by effort, for a runner who has given their hill figures.

must not panic

import ./course { HillFigures, Kilometre, Millis, Pace }
import ./legs { Leg, fit }

// The plan that's given before any split.
pub type FirstPlan { pub readonly times_ms: List<Millis> }

// Shares the target by length times effort, as far as the limits allow. Returns none if the finish
// would be too large to represent.
pub fn FirstPlan.of(
  course: [Kilometre],
  target_ms: Millis,
  cap: Pace,
  hills: HillFigures,
) -> FirstPlan? {
  fastest_ms = try Millis.of(course.sum(km => km.limit_ms(cap, hills)))
  shared = fit(max(target_ms, fastest_ms), course.map(km => effort_leg(km, cap, hills)))
  FirstPlan { times_ms: shared.times_ms }
}

// Its time grows from nothing, in proportion to length times effort. Leading by the climb keeps
// climbs in order when their efforts are equal, and moves a time by 0.4 ms at most.
fn effort_leg(km: Kilometre, cap: Pace, hills: HillFigures) -> Leg {
  step = km.length_m * km.effort(hills)
  Leg {
    start: 0,
    step_down: step,
    step_up: step,
    lead: km.climb_m,
    limit_ms: km.limit_ms(cap, hills),
  }
}
