// Hands out what rounding down leaves over. It has no unit of its own: a plan uses it for
// milliseconds, and a watch for seconds.

must not panic

// Raises each time from its least toward its most, earliest first, until they add up to the budget.
pub fn top_up(least: [i128], most: [i128], budget: Int) -> List<Int> {
  proved require least.size == most.size and every i in 0..least.size { 0 <= least[i] <= most[i] }
  proved require least.sum() <= budget <= most.sum()
  claim result.size == least.size and result.sum() == budget
  claim every i in 0..least.size { least[i] <= result[i] <= most[i] }
  claim is_earliest_first(result, least, most)

  var times = List<Int>(), spare = budget - least.sum()
  times.reserve(least.size)
  for at, time in least {
    invariant times.size == at and spare >= 0
    invariant times.sum() + spare + least[at..].sum() == budget
    invariant spare == 0 or times.sum() == most[..at].sum()

    extra = min(spare, most[at] - time)
    times.push(Int(time + extra))
    spare -= extra
  }

  times
}

// Whether a time is only raised once all those before it are at their most.
spec fn is_earliest_first(times: [Int], least: [i128], most: [i128]) -> Bool {
  times.size <= least.size == most.size and every j in 0..times.size {
    every i in 0..j { times[j] == least[j] or times[i] == most[i] }
  }
}
