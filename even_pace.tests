import ./course { Climb }

// Spreads a budget over whole kilometres with these climbs, from an even pace of 5:00.
fn spread_over(climbs: [Climb], budget_ms: Millis, cap: Pace = 240_000) -> List<Millis> {
  kilometres = climbs.map(climb_m => Kilometre { climb_m })
  EvenPace.of(kilometres, 300_000 * climbs.size, cap).replan(0, budget_ms)
}

test "the time that's due goes by the metres so far, rounded down" {
  kilometres = [1000, 500, 1000].map(length_m => Kilometre { length_m })
  plan = EvenPace.of(kilometres, 750_002, 1)
  expect [0, 1, 2, 3].map(km_done => plan.due_ms(km_done)) == [0, 300_000, 450_001, 750_002]
}

test "with nothing to make up, every kilometre keeps the even pace" {
  expect spread_over([1000, 0, -1000], 900_000) == [300_000, 300_000, 300_000]
}

test "a climb makes up less than the flat, and a descent more" {
  expect spread_over([20, 0, -20], 870_000) == [292_000, 290_000, 288_000]
}

test "a climb takes more of any spare time" {
  expect spread_over([20, 0, -20], 930_000) == [312_000, 310_000, 308_000]
}

test "the steepest grades count as 9%" {
  expect spread_over([300, -300], 580_000) == [299_000, 281_000]
}

test "what the cap keeps a descent from making up goes to the others" {
  expect spread_over([50, 0, -50], 858_000, cap: 282_000) == [292_000, 284_000, 282_000]
}

test "a budget that's just enough puts every kilometre at the cap" {
  expect spread_over([50, 0, -50], 720_000) == [240_000, 240_000, 240_000]
}

test "an odd millisecond goes to the steeper climb, even when the shares are equal" {
  expect spread_over([200, 201], 590_001) == [295_000, 295_001]
  expect spread_over([201, 200], 590_001) == [295_001, 295_000]
}

test "odd milliseconds go one each to the earliest of equal kilometres" {
  expect spread_over([0, 0, 0], 870_002) == [290_001, 290_001, 290_000]
}

test "a short kilometre's share goes by its length and its grade" {
  kilometres = [Kilometre { climb_m: 20 }, Kilometre { length_m: 250, climb_m: 5 }]
  expect EvenPace.of(kilometres, 375_000, 1).replan(0, 365_000) == [292_000, 73_000]
}

test "the largest budget fits in the shortest kilometre, from any even pace" {
  most = Int.max_value()
  metre = Kilometre { length_m: 1, climb_m: each(-1000, 1000) }
  budget_ms = each(1, most)
  expect EvenPace.of([metre], each(0, most), 1).replan(0, budget_ms) == [budget_ms]
}
