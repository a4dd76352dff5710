// Spreads a budget of milliseconds over some kilometres.
//
// Every kilometre starts at the same even pace. One number, the level, then moves all of their
// paces at once: down to make up time, or up to use spare time. The grade decides how far each one
// moves, and the cap stops it. A search finds the last level that fits the budget, and the few
// milliseconds that remain go to the kilometres that the next level would slow down.

must not panic

import ./course {
  Kilometre, Millis, Pace, climbs_are_never_faster, is_within_cap, ties_go_to_the_earlier,
}
import ./shares { fair_pace_ns, has_its_share, is_shared_by_grade }

// The share of a flat kilometre. Each thousandth of grade adds or removes one.
const flat_share = 100

// A grade that's steeper than 9% counts as 9%, so that every kilometre has some share.
const steepest_grade = 90

// In thousandths.
type Grade = Int where -steepest_grade <= it <= steepest_grade

const ns_per_ms = 1_000_000

// The slowest pace that can be asked for is the largest Int of milliseconds for one metre, which is
// under 2^93 ns per kilometre. So the levels up to this one reach every plan.
const level_limit: i128 = 1 << 94

type Level = i128 where -level_limit <= it <= level_limit

// Nanoseconds for each 1,000 metres. It's fine enough that one level changes no kilometre's time by
// more than a millisecond.
type FinePace = i128 where 0 <= it <= 1 << 93

pub type Pacing { pub readonly even: FinePace, pub readonly cap: Pace }

pub fn Pacing.new(target_ms: Millis, distance_m: Int, cap: Pace) -> Pacing {
  require distance_m > 0
  claim result.cap == cap

  Pacing { even: i128(target_ms) * ns_per_ms * 1000 / distance_m, cap }
}

// Returns a time for each kilometre. The budget has to be enough to run them all at the cap.
pub fn Pacing.spread(self, budget_ms: Millis, kilometres: [Kilometre]) -> List<Millis> {
  proved require budget_ms >= kilometres.sum(km => km.fastest_ms(@cap))
  claim result.size == kilometres.size
  claim kilometres.is_empty() or result.sum() == budget_ms
  claim every i, km in kilometres { is_within_cap(km, result[i], @cap) }
  claim climbs_are_never_faster(kilometres, result)
  claim ties_go_to_the_earlier(kilometres, result)
  claim is_shared_by_grade(kilometres, result, @even, @cap)

  if kilometres.is_empty() { return [] }

  level = @last_level_within(budget_ms, kilometres)
  least = kilometres.map(km => @time_at(level, km))
  most = kilometres.map(km => @time_at(level + 1, km))

  // A hillier kilometre's least is no less than a flatter one's most, so any top-up keeps the
  // order.
  prove every a in kilometres {
    every b in kilometres {
      if a.length_m == b.length_m and a.climb_m > b.climb_m {
        @time_at(level, a) >= @time_at(level + 1, b)
      }
    }
  } by {
    if a.length_m == b.length_m and a.climb_m > b.climb_m {
      is_no_faster(self, level + 1, b, level, a)
    }
  }

  // One level adds a millisecond at most, so that's all that a top-up puts between equal
  // kilometres.
  prove every km in kilometres { @time_at(level + 1, km) <= @time_at(level, km) + 1 }

  times = top_up(least, most, budget_ms)

  // The level is the rate at which every kilometre has its share.
  prove every i, km in kilometres { has_its_share(km, times[i], @even, level, @cap) } by {
    is_near_its_share(self, level, km, times[i])
  }

  times
}

// Raises each time from its least toward its most, earliest first, until they add up to the budget.
fn top_up(least: [i128], most: [i128], budget_ms: Millis) -> List<Millis> {
  proved require least.size == most.size and every i in 0..least.size { 0 <= least[i] <= most[i] }
  proved require least.sum() <= budget_ms <= most.sum()
  claim result.size == least.size and result.sum() == budget_ms
  claim every i in 0..least.size { least[i] <= result[i] <= most[i] }
  claim is_earliest_first(result, least, most)

  var times = List<Millis>(), spare = budget_ms - least.sum()
  for at, time in least {
    invariant times.size == at and spare >= 0
    invariant times.sum() + spare + least[at..].sum() == budget_ms
    invariant spare == 0 or times.sum() == most[..at].sum()

    extra = min(spare, most[at] - time)
    times.push(Int(time + extra))
    spare -= extra
  }

  times
}

// Whether a time is only raised once all those before it are at their most.
spec fn is_earliest_first(times: [Millis], least: [i128], most: [i128]) -> Bool {
  times.size <= least.size == most.size and every j in 0..times.size {
    every i in 0..j { times[j] == least[j] or times[i] == most[i] }
  }
}

// The highest level at which the kilometres fit the budget.
fn Pacing.last_level_within(self, budget_ms: Millis, kilometres: [Kilometre]) -> Level {
  proved require not kilometres.is_empty()
  proved require budget_ms >= kilometres.sum(km => km.fastest_ms(@cap))
  claim result < level_limit
  claim @total_at(result, kilometres) <= budget_ms <= @total_at(result + 1, kilometres)

  var low: Level = -level_limit, high: Level = level_limit
  while high - low > 1 {
    // The budget stays between the two levels' totals.
    invariant @total_at(low, kilometres) <= budget_ms <= @total_at(high, kilometres)
    decreases high - low

    middle = low + (high - low) / 2
    if @fits(middle, budget_ms, kilometres) { low = middle } else { high = middle }
  }

  low
}

// This counts down, since the total at a high level could overflow.
fn Pacing.fits(self, level: Level, budget_ms: Millis, kilometres: [Kilometre]) -> Bool {
  claim result == (@total_at(level, kilometres) <= budget_ms)

  var spare = budget_ms
  for km in kilometres {
    time = @time_at(level, km)
    if time > spare { return false }
    spare -= Int(time)
  }

  true
}

spec fn Pacing.total_at(self, level: Level, kilometres: [Kilometre]) -> Int {
  kilometres.sum(km => @time_at(level, km))
}

fn Pacing.time_at(self, level: Level, km: Kilometre) -> i128 {
  claim result >= km.fastest_ms(@cap)

  // Adding the climb puts a hillier kilometre at least one level ahead, so topping up can't make a
  // flatter one slower. It moves a pace by less than 0.2 ms.
  pace = @even + pace_change(level + km.climb_m, grade_of(km))
  max(pace * km.length_m / (1000 * ns_per_ms), km.fastest_ms(@cap))
}

// A climb makes up less of any lost time, and takes more of any spare time.
fn pace_change(steps: i128, grade: Grade) -> i128 {
  require -2 * level_limit <= steps <= 2 * level_limit

  steps * if steps < 0 { flat_share - grade } else { flat_share + grade }
}

fn grade_of(km: Kilometre) -> Grade {
  (km.climb_m * 1000 / km.length_m).clamp(-steepest_grade, steepest_grade)
}

// Kilometre `b`, at its level, has at least as much climb as `a` and has moved at least as far.
proof fn is_no_faster(pacing: Pacing, level_a: Level, a: Kilometre, level_b: Level, b: Kilometre) {
  require a.length_m == b.length_m and a.climb_m <= b.climb_m
  require level_a + a.climb_m <= level_b + b.climb_m
  claim pacing.time_at(level_a, a) <= pacing.time_at(level_b, b)

  steps_a = level_a + a.climb_m
  steps_b = level_b + b.climb_m
  change_a = pace_change(steps_a, grade_of(a))
  change_b = pace_change(steps_b, grade_of(b))

  // More steps slow a kilometre down, and so does a steeper grade.
  prove change_a <= pace_change(steps_b, grade_of(a)) <= change_b
  mul_monotonic(pacing.even + change_a, pacing.even + change_b, a.length_m)
}

// Any time from this level's to the next one's is the kilometre's share, with the level as the
// rate.
proof fn is_near_its_share(pacing: Pacing, level: Level, km: Kilometre, time_ms: Int) {
  require level < level_limit
  require pacing.time_at(level, km) <= time_ms <= pacing.time_at(level + 1, km)
  claim has_its_share(km, time_ms, pacing.even, level, pacing.cap)

  fair = fair_pace_ns(km, pacing.even, level)
  low = pacing.even + pace_change(level + km.climb_m, grade_of(km))
  high = pacing.even + pace_change(level + 1 + km.climb_m, grade_of(km))

  // Adding the climb to the level moves a pace by well under a millisecond.
  prove fair - ns_per_ms <= low and high <= fair + ns_per_ms
  mul_monotonic(fair - ns_per_ms, low, km.length_m)
  mul_monotonic(high, fair + ns_per_ms, km.length_m)
}
