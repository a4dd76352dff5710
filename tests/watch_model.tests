// Compares whole seconds with a plain version of the rules, which rounds up one time after another.

import random
import rebalancer { HillFigures, Kilometre, Plan, Race, Split, rebalance, whole_seconds }

fn is_too_fast(race: Race, km: Kilometre, time_s: Int) -> Bool {
  up = if race.hills is some(hills) and km.climb_m > 0 { hills.up } else { 0 }
  effort = 10_000 + up * min(km.climb_m * 1000 / km.length_m, 300)
  i128(time_s) * 1000 * 1000 * 10_000 < i128(race.cap) * km.length_m * effort
}

fn model_seconds(race: Race, plan: Plan) -> List<Int> {
  remaining = race.course[plan.km_done..]
  var times_s = List<Int>(), choices = List<Int>()
  for i, time_ms in plan.times_ms {
    times_s.push(time_ms / 1000)
    if is_too_fast(race, remaining[i], times_s[i]) {
      times_s[i] += 1
    } else if time_ms % 1000 > 0 {
      choices.push(i)
    }
  }

  for i in choices.sorted_by(at => (-(plan.times_ms[at] % 1000), -remaining[at].climb_m, at)) {
    if times_s.sum() < plan.times_ms.sum() / 1000 { times_s[i] += 1 }
  }

  times_s
}

fn expect_like_model(race: Race, plan: Plan) {
  watch = whole_seconds(race, plan)
  model = model_seconds(race, plan)
  expect watch.times_s.map(time => Int(time)) == model
  expect watch.finish_ms == plan.elapsed_ms + 1000 * model.sum()
}

test "whole seconds match the model, for any course" (
  course: [Kilometre],
  hills: HillFigures?,
  target_ms: u32,
  cap: u32,
  elapsed_ms: u32,
) {
  race = Race { course: [Kilometre {}] + course, target_ms, cap: Int(cap) + 1, hills }
  expect_like_model(race, rebalance(race, [Split { km: 1, elapsed_ms: Int(elapsed_ms) + 1 }]))
}

// Few climbs and lengths make ties, and a target near the cap holds some times at their limits.
test "whole seconds match the model, with ties and near the limits" (
  seed: u64,
  hills: HillFigures?,
) {
  var rng = random.new(seed), course = List<Kilometre>()
  for _ in 0..=rng.below(43) {
    length_m = rng.choice([1000, 1000, 1000, 195, 1]) else panic("there's a choice")
    climb_m = rng.choice([-50, -1, 0, 0, 1, 50]) else panic("there's a choice")
    course.push(Kilometre { length_m, climb_m })
  }

  race = Race { course, target_ms: 0, cap: 280_000 + rng.below(1000), hills }
  earliest_finish_ms = rebalance(race, []).finish_ms
  for spare_ms in [0, 1000, 10_000, 100_000, 1_000_000] {
    near = Race { ..race, target_ms: earliest_finish_ms + rng.below(spare_ms + 1) }
    expect_like_model(near, rebalance(near, []))
    expect_like_model(near, rebalance(near, [Split { km: 0, elapsed_ms: rng.below(spare_ms + 1) }]))
  }
}
