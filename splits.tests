fn at(km: Size, elapsed_ms: Millis) -> Split { Split { km, elapsed_ms } }

test "with no splits, the runner is at the start" { expect furthest([], 5) == at(0, 0) }

test "splits may be missing, repeated or out of order" {
  expect furthest([at(4, 1200), at(0, 0), at(1, 300), at(4, 1200), at(3, 900)], 5) == at(4, 1200)
}

test "a glitch between two earlier splits doesn't hold up the rest of the race" {
  expect furthest([at(1, 650), at(2, 600), at(3, 900)], 5) == at(3, 900)
}

test "the finish is a split, and nothing past it is" {
  expect furthest([at(5, 1500)], 5) == at(5, 1500)
  expect furthest([at(6, 1800), at(5, 1500)], 5) fails :past_finish(Split { km: 6, .. })
}

test "the furthest split can't have two times" {
  expect furthest([at(2, 600), at(2, 601)], 5) fails :contradiction(_, _)
}

test "the furthest split has to be later than the others" {
  expect furthest([at(1, each(600, 601)), at(2, 600)], 5) fails :contradiction(
    Split { km: 1, .. },
    Split { km: 2, .. },
  )
}

test "a zero that stands in for a kilometre not yet run is refused" {
  expect furthest([at(1, 0)], 5) fails :contradiction(Split { km: 0, .. }, Split { km: 1, .. })
}

test "a split for km 0 is the time at which the runner crossed the start line" {
  expect furthest([at(0, 5000)], 5) == at(0, 5000)
  expect furthest([at(0, 5000), at(1, 305_000)], 5) == at(1, 305_000)
  expect furthest([at(0, 5000), at(0, 0)], 5) fails :contradiction(_, _)
}

test "an error names the splits at fault" {
  expect "{SplitError.past_finish(at(6, 1800))}"
    == "the split for km 6 is past the end of the course"
  expect "{SplitError.contradiction(at(1, 700), at(2, 600))}"
    == "km 1 at 700 ms contradicts km 2 at 600 ms"
}
