// Compares plans with a plain version of README.md's "Planning by effort", in floating point.

import random
import rebalancer { Course, HillFigures, Kilometre, Plan, Race, Split, rebalance }
import ./helpers { rolling_marathon }

// In tenths of a percent.
fn grade(km: Kilometre) -> F64 { (F64(km.climb_m) * 1000.0 / F64(km.length_m)).trunc() }

// In ten-thousandths, so that it's exact.
fn effort(km: Kilometre, hills: HillFigures) -> F64 {
  climb = F64(hills.up) * grade(km).clamp(0.0, 300.0)
  descent = F64(hills.down) * (-grade(km)).clamp(0.0, 90.0)
  10_000.0 + climb - descent
}

fn limits(race: Race, hills: HillFigures) -> List<F64> {
  race.course.map(km => {
    (F64(race.cap) * F64(km.length_m) * max(effort(km, hills), 10_000.0) / 10_000_000.0).ceil()
  })
}

// Moves each time from its start by its share of the difference from the total. Any that this takes
// past their limits are held there, and the rest share again.
fn share_out(total: F64, starts: [F64], shares: [F64], fastest: [F64]) -> List<F64> {
  var is_held = List.filled(starts.size, false)
  loop {
    var difference = total, all_shares = 0.0
    for i in 0..starts.size {
      difference -= if is_held[i] { fastest[i] } else { starts[i] }
      if not is_held[i] { all_shares += shares[i] }
    }

    var times = copy fastest, is_settled = true
    for i in 0..starts.size {
      if is_held[i] { continue }
      times[i] = starts[i] + difference * shares[i] / all_shares
      if times[i] < fastest[i] {
        is_held[i] = true
        is_settled = false
      }
    }

    if is_settled { return times }
  }
}

fn model_first_plan(race: Race, hills: HillFigures) -> List<F64> {
  shares = race.course.map(km => F64(km.length_m) * effort(km, hills))
  share_out(F64(race.target_ms), List.filled(shares.size, 0.0), shares, limits(race, hills))
}

fn model_replan(race: Race, hills: HillFigures, first: Plan, split: Split) -> List<F64> {
  left_ms = race.target_ms - split.elapsed_ms
  starts = first.times_ms[split.km..]
  direction = if left_ms < starts.sum() { -1.0 } else { 1.0 }
  shares = race.course[split.km..].map(km => {
    F64(km.length_m) * (100.0 + direction * grade(km).clamp(-90.0, 90.0))
  })

  share_out(F64(left_ms), starts.map(time => F64(time)), shares, limits(race, hills)[split.km..])
}

// The bounds are those of model.tests, since rounding has to be as close as without hill figures.
fn expect_close(plan: Plan, model: [F64], most_over_ms: Int = 2) {
  expect plan.times_ms.size == model.size
  for i, time in plan.times_ms { expect -2.0 < F64(time) - model[i] < F64(most_over_ms) }
}

// Hill figures slow the climbs, so this has a faster cap, and a target that may be later.
fn marathon_with(seed: u64, hills: HillFigures) -> Race {
  race = rolling_marathon(seed)
  var rng = random.new(~seed)
  Race { ..race, target_ms: race.target_ms + rng.below(1_000_000), cap: 270_000, hills }
}

test "a marathon's plans match the model, from far ahead to out of reach" (
  seed: u64,
  hills: HillFigures,
) {
  race = marathon_with(seed, hills)
  first = rebalance(race, [])
  expect_close(first, model_first_plan(race, hills))
  for km in [10, 21, 42] {
    for lost_ms in [-600_000, -1, 777, 15_000, 200_000, 900_000] {
      split = Split { km, elapsed_ms: first.times_ms[..km].sum() + lost_ms }
      plan = rebalance(race, [split])
      expect plan.lost_ms == lost_ms
      expect_close(plan, model_replan(race, hills, first, split))
    }
  }
}

test "the plans for any course match the model" (
  course: Course,
  hills: HillFigures,
  target_ms: u32,
  cap: u16,
  elapsed_ms: u32,
) {
  race = Race { course: [Kilometre {}] + course, target_ms, cap: Int(cap) + 1, hills }
  first = rebalance(race, [])
  split = Split { km: 1, elapsed_ms: Int(elapsed_ms) + 1 }

  // A kilometre with a large share may collect the fraction that each of the others was rounded by.
  expect_close(first, model_first_plan(race, hills), most_over_ms: 1 + race.course.size)
  replanned = model_replan(race, hills, first, split)
  expect_close(rebalance(race, [split]), replanned, most_over_ms: 1 + course.size)
}

test "a runner who follows a plan by effort isn't given a different one" (
  seed: u64,
  hills: HillFigures,
  is_from_the_start: Bool,
) {
  race = marathon_with(seed, hills)
  halfway = Split { km: 21, elapsed_ms: 6_800_000 }
  var plan = if is_from_the_start { rebalance(race, []) } else { rebalance(race, [halfway]) }
  while plan.times_ms.size > 1 {
    split = Split { km: plan.km_done + 1, elapsed_ms: plan.elapsed_ms + plan.times_ms[0] }
    next = rebalance(race, [split])
    expect next.times_ms == plan.times_ms[1..]
    if is_from_the_start { expect next.lost_ms == 0 }
    plan = next
  }
}
