// Compares plans with a plain version of README.md's "Planning by effort", in floating point.

import random
import rebalancer { Course, HillFigures, Kilometre, Plan, Race, Split, rebalance }
import ./helpers { rolling_marathon }
import ./model_helpers { expect_close, grade, share_by_grade, share_out }

// In ten-thousandths, so that it's exact.
fn effort(km: Kilometre, hills: HillFigures) -> F64 {
  climb = F64(hills.up) * grade(km).clamp(0.0, 300.0)
  descent = F64(hills.down) * (-grade(km)).clamp(0.0, 90.0)
  10_000.0 + climb - descent
}

fn limits(race: Race, hills: HillFigures) -> List<F64> {
  race.course.map(km => {
    (F64(race.cap) * F64(km.length_m) * max(effort(km, hills), 10_000.0) / 10_000_000.0).ceil()
  })
}

fn model_first_plan(race: Race, hills: HillFigures) -> List<F64> {
  starts = List.filled(race.course.size, 0.0)
  share_out(F64(race.target_ms), starts, limits(race, hills), (i, _) => {
    F64(race.course[i].length_m) * effort(race.course[i], hills)
  })
}

fn model_replan(race: Race, hills: HillFigures, first: Plan, split: Split) -> List<F64> {
  left_ms = race.target_ms - split.elapsed_ms
  starts = first.times_ms[split.km..].map(time => F64(time))
  share_out(F64(left_ms), starts, limits(race, hills)[split.km..], (i, is_behind) => {
    share_by_grade(race.course[split.km + i], is_behind)
  })
}

// Hill figures slow the climbs, so this has a faster cap, and a target that may be later.
fn marathon_with(seed: u64, hills: HillFigures) -> Race {
  race = rolling_marathon(seed)
  var rng = random.new(~seed)
  Race { ..race, target_ms: race.target_ms + rng.below(1_000_000), cap: 270_000, hills }
}

test "a marathon's plans match the model, from far ahead to out of reach" (
  seed: u64,
  hills: HillFigures,
) {
  race = marathon_with(seed, hills)
  first = rebalance(race, [])
  expect_close(first, model_first_plan(race, hills))
  for km in [10, 21, 42] {
    for lost_ms in [-600_000, -1, 777, 15_000, 200_000, 900_000] {
      split = Split { km, elapsed_ms: first.times_ms[..km].sum() + lost_ms }
      plan = rebalance(race, [split])
      expect plan.lost_ms == lost_ms
      expect_close(plan, model_replan(race, hills, first, split))
    }
  }
}

test "the plans for any course match the model" (
  course: Course,
  hills: HillFigures,
  target_ms: u32,
  cap: u16,
  elapsed_ms: u32,
) {
  race = Race { course: [Kilometre {}] + course, target_ms, cap: Int(cap) + 1, hills }
  first = rebalance(race, [])
  split = Split { km: 1, elapsed_ms: Int(elapsed_ms) + 1 }

  expect_close(first, model_first_plan(race, hills), most_over_ms: 1 + race.course.size)
  replanned = model_replan(race, hills, first, split)
  expect_close(rebalance(race, [split]), replanned, most_over_ms: 1 + course.size)
}

test "a runner who follows a plan by effort isn't given a different one" (
  seed: u64,
  hills: HillFigures,
  is_from_the_start: Bool,
) {
  race = marathon_with(seed, hills)
  halfway = Split { km: 21, elapsed_ms: 6_800_000 }
  var plan = if is_from_the_start { rebalance(race, []) } else { rebalance(race, [halfway]) }
  while plan.times_ms.size > 1 {
    split = Split { km: plan.km_done + 1, elapsed_ms: plan.elapsed_ms + plan.times_ms[0] }
    next = rebalance(race, [split])
    expect next.times_ms == plan.times_ms[1..]
    if is_from_the_start { expect next.lost_ms == 0 }
    plan = next
  }
}
