// What the two floating-point models share. It's written from README.md's "How time is shared", and
// uses none of the planners' figures or helpers, so that a slip there can't change the models too.

import rebalancer { Kilometre, Plan }

// In tenths of a percent.
pub fn grade(km: Kilometre) -> F64 { (F64(km.climb_m) * 1000.0 / F64(km.length_m)).trunc() }

// Moves each time from its start by its share of the difference from the total. Any that this takes
// past their limits are held there, and the rest share again. `share_of` is given a time's index,
// and whether there's time to make up.
pub fn share_out(
  total: F64,
  starts: [F64],
  limits: [F64],
  share_of: fn(Size, Bool) -> F64,
) -> List<F64> {
  var is_held = List.filled(starts.size, false)
  loop {
    var difference = total
    for i in 0..starts.size {
      difference -= if is_held[i] { limits[i] } else { starts[i] }
    }

    shares = List.filled_by(starts.size, i => {
      if is_held[i] { 0.0 } else { share_of(i, difference < 0.0) }
    })

    var all_shares = 0.0
    for share in shares { all_shares += share }

    var times = copy limits, is_settled = true
    for i in 0..starts.size {
      if is_held[i] { continue }
      times[i] = starts[i] + difference * shares[i] / all_shares
      if times[i] < limits[i] {
        is_held[i] = true
        is_settled = false
      }
    }

    if is_settled { return times }
  }
}

// A climb makes up less of any lost time, and takes more of any spare time.
pub fn share_by_grade(km: Kilometre, is_behind: Bool) -> F64 {
  counted = grade(km).clamp(-90.0, 90.0)
  F64(km.length_m) * if is_behind { 100.0 - counted } else { 100.0 + counted }
}

// Rounding keeps a time within 2 ms of the model's. On a course of very unequal shares, a large one
// may collect the fraction that each of the others was rounded by, and so be further over.
pub fn expect_close(plan: Plan, model: [F64], most_over_ms: Int = 2) {
  expect plan.times_ms.size == model.size
  for i, time in plan.times_ms { expect -2.0 < F64(time) - model[i] < F64(most_over_ms) }
}
