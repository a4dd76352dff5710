import ./course { Climb }

const hills = HillFigures { up: 40, down: 20 }

fn first_plan(
  climbs: [Climb],
  target_ms: Millis,
  cap: Pace = 260_000,
  figures: HillFigures = hills,
) -> FirstPlan {
  kilometres = climbs.map(climb_m => Kilometre { climb_m })
  FirstPlan.of(kilometres, target_ms, cap, figures) else panic("the finish fits")
}

test "the first plan shares the target by effort" {
  expect first_plan([50, 0, -50], 930_000).times_ms == [360_000, 300_000, 270_000]
}

test "holding one descent at the cap can bring another to it" {
  // The gentler descent starts at 270,000, and would drop to 262,862 once the other is held.
  plan = first_plan([0, 0, -50, -90], 1_116_000, cap: 269_000)
  expect plan.times_ms == [289_000, 289_000, 269_000, 269_000]
}

test "a target that's out of reach puts every kilometre at its limit" {
  expect first_plan([50, 0, -50], each(0, 832_000)).times_ms == [312_000, 260_000, 260_000]
}

test "the first plan's odd millisecond goes to the steeper climb, even at equal efforts" {
  expect first_plan([400, 401], 1_200_001).times_ms == [600_000, 600_001]
  level_figures = HillFigures { up: 0, down: 0 }
  expect first_plan([-1, 0], 600_001, figures: level_figures).times_ms == [300_000, 300_001]
}

test "the first plan's odd milliseconds go to the earliest of equal kilometres" {
  expect first_plan([9, 9, 9], 900_002).times_ms == [300_001, 300_001, 300_000]
}

test "the largest target fits in the shortest kilometre, at any effort" {
  most = Int.max_value()
  metre = Kilometre { length_m: 1, climb_m: each(-1000, 1000) }
  plan = FirstPlan.of([metre], most, 1, HillFigures { up: 100, down: 100 })
  expect plan?.times_ms == [most]
}

test "there's no first plan if the limits add up to more than an Int holds" {
  wall = Kilometre { climb_m: 1000 }
  steep = HillFigures { up: 100, down: 0 }
  expect FirstPlan.of([wall], 0, (1 << 61) - 1, steep) is not none
  expect FirstPlan.of([wall], 0, 1 << 61, steep) is none
}

test "the time that's due is the first plan's times so far" {
  plan = first_plan([50, 0, -50], 930_000)
  expect [0, 1, 2, 3].map(km_done => plan.due_ms(km_done)) == [0, 360_000, 660_000, 930_000]
}

test "a replan starts from the first plan's times, and shares the difference by grade" {
  plan = first_plan([0, 50, 0, -50], 1_230_000)
  expect plan.replan(1, 930_000) == [360_000, 300_000, 270_000]
  expect plan.replan(1, 915_000) == [357_500, 295_000, 262_500]
  expect plan.replan(1, 960_000) == [375_000, 310_000, 275_000]
  expect plan.replan(4, 0).is_empty()
}

test "a climb makes up what a descent at the cap can't" {
  plan = first_plan([50, -50], 646_000, cap: 286_000)
  expect plan.times_ms == [360_000, 286_000]
  expect plan.replan(0, 636_000) == [350_000, 286_000]
}

test "a descent that the first plan held still gets its share of spare time" {
  expect first_plan([50, -50], 646_000, cap: 286_000).replan(0, 666_000) == [375_000, 291_000]
}

test "an equal kilometre catches up before an earlier one gets a second odd millisecond" {
  plan = first_plan([0, 0, 0], 900_001)
  expect plan.times_ms == [300_001, 300_000, 300_000]
  expect plan.replan(0, 900_002) == [300_001, 300_001, 300_000]
  expect plan.replan(0, 900_004) == [300_002, 300_001, 300_001]
  expect plan.replan(0, 900_000) == [300_000, 300_000, 300_000]
  expect plan.replan(0, 899_999) == [300_000, 300_000, 299_999]
}

test "a replan's odd millisecond goes to the steeper climb, even when the shares are equal" {
  plan = first_plan([400, 401], 1_200_000)
  expect plan.replan(0, 1_190_001) == [595_000, 595_001]
  expect plan.replan(0, 1_210_001) == [605_000, 605_001]
}

test "the largest first plan can shrink to its limit, and the smallest grow to any budget" {
  most = Int.max_value()
  metre = Kilometre { length_m: 1, climb_m: each(-1000, 1000) }
  plan = FirstPlan.of([metre], each(0, most), 1, hills) else panic("the finish fits")
  budget_ms = each(1, most)
  expect plan.replan(0, budget_ms) == [budget_ms]
}
