// Plans a race from an even pace, for a runner who hasn't given hill figures.

part proofs/even_pace

must not panic

import ./course { Kilometre, Millis, Pace, distance_m }
import ./legs { Leg, Level, fit, is_rounded_at, level_limit }
import ./rules/course as course_rules { is_within_cap }
import ./rules/even_pace as even_pace_rules { has_its_share, is_shared_by_grade }
import ./rules/sharing as sharing_rules { climbs_are_never_faster, ties_go_to_the_earlier }
import ./sharing { graded_leg, is_near_the_rate, ns_per_ms, steeper_is_no_faster, ticks_per_m }

// Nanoseconds for each 1,000 metres. The slowest pace that can be asked for is the largest Int of
// milliseconds for one metre.
type FinePace = i128 where 0 <= it <= 1 << 93

// The plan that meets the target at one pace, uphill and down.
pub type EvenPace {
  pub readonly course: [Kilometre],
  pub readonly cap: Pace,
  pub readonly pace_ns: FinePace,
  target_ms: Millis,
  course_m: Int,
} where course_m > 0
  claim @course_m == distance_m(@course)

// Shares the target by length.
pub fn EvenPace.of(course: [Kilometre], target_ms: Millis, cap: Pace) -> EvenPace {
  require not course.is_empty()
  claim result.course == course and result.cap == cap

  course_m = distance_m(course)
  pace_ns = i128(target_ms) * ns_per_ms * 1000 / course_m
  EvenPace { course, cap, pace_ns, target_ms, course_m }
}

// When a runner who kept to this plan would have finished this many kilometres, rounded down.
pub fn EvenPace.due_ms(self, km_done: Size) -> Millis {
  proved require km_done <= @course.size

  Int(i128(@target_ms) * distance_m(@course[..km_done]) / @course_m)
}

// Returns a time for each kilometre that's left, starting from its time in this plan. The budget
// has to be enough to run them all at the cap.
pub fn EvenPace.replan(self, km_done: Size, budget_ms: Millis) -> List<Millis> {
  proved require km_done <= @course.size
  proved require budget_ms >= @course[km_done..].sum(km => km.fastest_ms(@cap))
  spec kilometres = @course[km_done..]
  claim result.size == kilometres.size
  claim kilometres.is_empty() or result.sum() == budget_ms
  claim every i, km in kilometres { is_within_cap(km, result[i], @cap) }
  claim climbs_are_never_faster(kilometres, result)
  claim ties_go_to_the_earlier(kilometres, result)
  claim is_shared_by_grade(kilometres, result, @pace_ns, @cap)

  left = @course[km_done..].map(km => @leg(km))
  shared = fit(budget_ms, left)
  proof goes_on_by_the_rules(self, kilometres, shared.level, shared.times_ms)
  shared.times_ms
}

// Leading by the climb puts a hillier kilometre at least one level ahead, so an odd millisecond
// can't make a flatter one slower. It moves a pace by less than 0.2 ms.
fn EvenPace.leg(self, km: Kilometre) -> Leg {
  graded_leg(km, @pace_ns * km.length_m * ticks_per_m, km.climb_m, km.fastest_ms(@cap))
}
