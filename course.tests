test "a whole kilometre at the cap takes the cap's time" (cap: Pace) {
  expect Kilometre {}.fastest_ms(cap) == cap
}

test "a short kilometre's time at the cap is rounded up" {
  last = Kilometre { length_m: 195 }
  expect last.fastest_ms(240_000) == 46_800
  expect last.fastest_ms(240_001) == 46_801
  expect last.fastest_ms(1) == 1
}

test "distance counts short kilometres" {
  expect distance_m([Kilometre {}, Kilometre { length_m: 195 }]) == 1195
}
