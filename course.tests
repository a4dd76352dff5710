test "a whole kilometre at the cap takes the cap's time" (cap: Pace) {
  expect Kilometre {}.fastest_ms(cap) == cap
}

test "a short kilometre's time at the cap is rounded up" {
  last = Kilometre { length_m: 195 }
  expect last.fastest_ms(240_000) == 46_800
  expect last.fastest_ms(240_001) == 46_801
  expect last.fastest_ms(1) == 1
}

test "distance counts short kilometres" {
  expect distance_m([Kilometre {}, Kilometre { length_m: 195 }]) == 1195
}

const hills = HillFigures { up: 40, down: 20 }

test "effort moves by the figure and the grade" {
  expect [50, 0, -50].map(climb_m => Kilometre { climb_m }.effort(hills)) == [12_000, 10_000, 9000]
}

test "a grade is cut to tenths of a percent, toward the flat" {
  expect Kilometre { length_m: 400, climb_m: 5 }.effort(hills) == 10_000 + 12 * 40
  expect Kilometre { length_m: 400, climb_m: -5 }.effort(hills) == 10_000 - 12 * 20
}

test "for effort, a climb counts as 30% at most, and a descent as 9%" {
  efforts = [299, 300, 301, -89, -90, -91].map(climb_m => Kilometre { climb_m }.effort(hills))
  expect efforts == [21_960, 22_000, 22_000, 8220, 8200, 8200]
}

test "a climb's limit is rounded up once" {
  // At the cap, it takes 46,800.195 ms. Rounding that first would give 56,349.
  last = Kilometre { length_m: 195, climb_m: 10 }
  expect last.limit_ms(240_001, hills) == 56_348
  expect last.limit_ms(1, hills) == 1
}

test "the limit is the cap, except on a climb with hill figures" (km: Kilometre, cap: Pace) {
  expect km.limit_ms(cap, none) == km.fastest_ms(cap)
  expect km.limit_ms(cap, HillFigures { up: 0, down: 100 }) == km.fastest_ms(cap)
  if km.climb_m <= 0 { expect km.limit_ms(cap, hills) == km.fastest_ms(cap) }
}

test "a climb's limit can be more than an Int holds" {
  most = Int.max_value()
  wall = Kilometre { climb_m: 1000 }
  expect wall.limit_ms(most, HillFigures { up: 100, down: 100 }) == 4 * i128(most)
}
