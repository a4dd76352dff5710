// Compares plans with a plain version of README.md's "How time is shared", in floating point.

import rebalancer { Course, Kilometre, Plan, Race, rebalance }
import ./helpers { plan_at, rolling_marathon }
import ./model_helpers { expect_close, share_by_grade, share_out }

fn model_times(race: Race, km_done: Size, elapsed_ms: Int) -> List<F64> {
  remaining = race.course[km_done..]
  even_ms_per_m = F64(race.target_ms) / F64(race.course.sum(km => km.length_m))
  even = remaining.map(km => even_ms_per_m * F64(km.length_m))
  limits = remaining.map(km => (F64(race.cap) * F64(km.length_m) / 1000.0).ceil())
  share_out(F64(race.target_ms - elapsed_ms), even, limits, (i, is_behind) => {
    share_by_grade(remaining[i], is_behind)
  })
}

fn expect_like_model(race: Race, plan: Plan, most_over_ms: Int = 2) {
  expect_close(plan, model_times(race, plan.km_done, plan.elapsed_ms), most_over_ms)
}

test "a marathon's plan matches the model, from far ahead to out of reach" (seed: u64) {
  race = rolling_marathon(seed)
  for km in [10, 21, 41, 42] {
    for lost_ms in [-600_000, -1, 0, 777, 15_000, 200_000, 350_000, 900_000] {
      expect_like_model(race, plan_at(race, km, km * 298_614 + lost_ms))
    }
  }
}

test "a plan for any course matches the model" (
  course: Course,
  target_ms: u32,
  cap: u16,
  elapsed_ms: u32,
) {
  race = Race { course: [Kilometre {}] + course, target_ms, cap: Int(cap) + 1 }
  expect_like_model(race, plan_at(race, 1, Int(elapsed_ms) + 1), most_over_ms: 1 + course.size)
}

test "a long stretch collects what's rounded off the tiny ones" {
  course = [1, 1, 14, 1, 1].map(length_m => Kilometre { length_m })
  plan = rebalance(Race { course, target_ms: 190, cap: 1 }, [])
  expect plan.times_ms == [10, 10, 150, 10, 10]
}

test "a runner who follows the plan isn't given a different one" (seed: u64) {
  race = rolling_marathon(seed)
  var plan = plan_at(race, 21, 6_500_000)
  while plan.times_ms.size > 1 {
    next = plan_at(race, plan.km_done + 1, plan.elapsed_ms + plan.times_ms[0])
    expect next.times_ms == plan.times_ms[1..]
    plan = next
  }
}

test "a runner who is behind is never told to slow down" (seed: u64, lost_ms: u16) {
  race = Race { ..rolling_marathon(seed), target_ms: 42_195 * 300 }
  plan = plan_at(race, 30, 30 * 300_000 + Int(lost_ms))
  expect plan.lost_ms == lost_ms
  for i, time in plan.times_ms { expect time <= 300 * race.course[30 + i].length_m }
}
