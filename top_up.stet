// Hands out what rounding down leaves over. It has no unit of its own: a plan uses it for
// milliseconds, and a watch for seconds.

must not panic

// Raises each time toward its most, earliest first, until they add up to the budget.
pub fn top_up(edit times: List<i128>, most: [i128], budget: Int) {
  proved require times.size == most.size and every i in 0..times.size { 0 <= times[i] <= most[i] }
  proved require times.sum() <= budget <= most.sum()
  spec least = old times
  claim times.size == least.size and times.sum() == budget
  claim every i in 0..least.size { least[i] <= times[i] <= most[i] }
  claim is_earliest_first(times, least, most)

  var spare = budget - times.sum()
  for at in 0..most.size {
    invariant times.size == most.size and spare >= 0 and times.sum() + spare == budget
    invariant every i in at..most.size { times[i] == least[i] }
    invariant every i in 0..at { least[i] <= times[i] <= most[i] }
    invariant spare == 0 or every i in 0..at { times[i] == most[i] }
    invariant is_earliest_first(times, least, most)

    extra = min(spare, most[at] - times[at])
    times[at] += extra
    spare -= extra
  }
}

// Whether a time is only raised once all those before it are at their most.
spec fn is_earliest_first(times: [i128], least: [i128], most: [i128]) -> Bool {
  times.size <= least.size == most.size and every j in 0..times.size {
    every i in 0..j { times[j] == least[j] or times[i] == most[i] }
  }
}
