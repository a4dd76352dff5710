import ./tests/helpers { gentle, plan_at, race_over }

test "lost time is made up most on the descent" {
  expect plan_at(gentle, 1, 330_000) == Plan {
    km_done: 1,
    elapsed_ms: 330_000,
    lost_ms: 30_000,
    times_ms: [292_000, 290_000, 288_000],
    finish_ms: 1_200_000,
    shortfall_ms: 0,
  }
}

test "a metre of climb shows in the plan when there's a second a kilometre to make up" {
  race = race_over([0, 1, 0, -1], target_ms: 1_200_000, cap: 280_000)
  expect plan_at(race, 1, 303_000).times_ms == [299_010, 299_000, 298_990]
}

test "before the first split, the plan is an even pace" {
  plan = rebalance(gentle, [])
  expect plan.times_ms == [300_000, 300_000, 300_000, 300_000] and plan.lost_ms == 0
}

test "a runner who is ahead gets the spare time back" {
  plan = plan_at(gentle, 1, 270_000)
  expect plan.times_ms == [312_000, 310_000, 308_000] and plan.lost_ms == -30_000
}

test "lost time goes by the metres that were run, after a short kilometre in mid-course" {
  course = [1000, 400, 1000, 1000].map(length_m => Kilometre { length_m })
  race = Race { course, target_ms: 3400 * 300, cap: 280_000 }
  expect plan_at(race, 1, 310_000).lost_ms == 10_000
  expect plan_at(race, 2, 430_000).lost_ms == 10_000
  expect plan_at(race, 3, 710_000).lost_ms == -10_000
  expect plan_at(race, 4, 1_020_000).lost_ms == 0
}

test "a fraction of a millisecond behind counts as one, and a fraction ahead as none" {
  race = race_over([0, 0, 0], target_ms: 900_002, cap: 280_000)
  expect plan_at(race, 1, 300_001).lost_ms == 1
  expect plan_at(race, 1, 300_000).lost_ms == 0
}

test "the shortfall starts at the first millisecond that can't be recovered" {
  late_ms = each(0, 1, 5_000_000)
  plan = plan_at(gentle, 1, 360_000 + late_ms)
  expect plan.times_ms == [280_000, 280_000, 280_000]
  expect plan.shortfall_ms == late_ms and plan.finish_ms == 1_200_000 + late_ms
}

test "a target that's faster than the cap is out of reach from the start" {
  plan = rebalance(race_over([10, -10], target_ms: 500_000, cap: 280_000), [])
  expect plan.times_ms == [280_000, 280_000] and plan.shortfall_ms == 60_000
}

test "a finished race has an empty plan, and is short only if it was late" {
  late = plan_at(gentle, 4, 1_200_007)
  expect late.times_ms.is_empty() and late.shortfall_ms == 7 and late.finish_ms == 1_200_007

  early = plan_at(gentle, 4, 1_199_993)
  expect early.times_ms.is_empty() and early.shortfall_ms == 0 and early.finish_ms == 1_199_993
}

test "splits from a longer course are refused" {
  expect plan_at(gentle, 5, 1_500_000) fails :past_finish(_)
}

test "a finish is planned up to the largest Int, and refused past it" {
  most = Int.max_value()
  expect plan_at(gentle, 3, most - 280_000).finish_ms == most
  expect plan_at(gentle, 3, most - 279_999) fails FinishTooLate {}
  expect rebalance(race_over([0, 0], target_ms: 1_200_000, cap: most), []) fails FinishTooLate {}
  expect rebalance(race_over([1000, -1000], target_ms: most, cap: 280_000), []).times_ms.sum()
    == most
  expect "{FinishTooLate {}}" == "the finish time is too large to represent"
}
