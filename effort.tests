import ./course { Climb }

const hills = HillFigures { up: 40, down: 20 }

fn first_plan(
  climbs: [Climb],
  target_ms: Millis,
  cap: Pace = 260_000,
  figures: HillFigures = hills,
) -> FirstPlan {
  kilometres = climbs.map(climb_m => Kilometre { climb_m })
  FirstPlan.of(kilometres, target_ms, cap, figures) else panic("the finish fits")
}

test "the first plan shares the target by effort" {
  expect first_plan([50, 0, -50], 930_000).times_ms == [360_000, 300_000, 270_000]
}

test "holding one descent at the cap can bring another to it" {
  // The gentler descent starts at 270,000, and would drop to 262,862 once the other is held.
  plan = first_plan([0, 0, -50, -90], 1_116_000, cap: 269_000)
  expect plan.times_ms == [289_000, 289_000, 269_000, 269_000]
}

test "a target that's out of reach puts every kilometre at its limit" {
  expect first_plan([50, 0, -50], each(0, 832_000)).times_ms == [312_000, 260_000, 260_000]
}

test "the first plan's odd millisecond goes to the steeper climb, even at equal efforts" {
  expect first_plan([400, 401], 1_200_001).times_ms == [600_000, 600_001]
  level_figures = HillFigures { up: 0, down: 0 }
  expect first_plan([-1, 0], 600_001, figures: level_figures).times_ms == [300_000, 300_001]
}

test "the first plan's odd milliseconds go to the earliest of equal kilometres" {
  expect first_plan([9, 9, 9], 900_002).times_ms == [300_001, 300_001, 300_000]
}

test "the largest target fits in the shortest kilometre, at any effort" {
  most = Int.max_value()
  metre = Kilometre { length_m: 1, climb_m: each(-1000, 1000) }
  plan = FirstPlan.of([metre], most, 1, HillFigures { up: 100, down: 100 })
  expect plan?.times_ms == [most]
}

test "there's no first plan if the limits add up to more than an Int holds" {
  wall = Kilometre { climb_m: 1000 }
  steep = HillFigures { up: 100, down: 0 }
  expect FirstPlan.of([wall], 0, (1 << 61) - 1, steep) is not none
  expect FirstPlan.of([wall], 0, 1 << 61, steep) is none
}
