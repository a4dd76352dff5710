// Spreads a budget of milliseconds over some kilometres, which all start at the same even pace. The
// grade decides how far each one moves from there, and the cap stops it.

part proofs/even_pace

must not panic

import ./course {
  Kilometre, Millis, Pace, climbs_are_never_faster, is_within_cap, ties_go_to_the_earlier,
}
import ./legs { Leg, Level, fit, is_rounded_at, level_limit }
import ./shares { has_its_share, is_shared_by_grade }
import ./sharing { graded_leg, is_near_the_rate, ns_per_ms, steeper_is_no_faster, ticks_per_m }

// Nanoseconds for each 1,000 metres. The slowest pace that can be asked for is the largest Int of
// milliseconds for one metre.
type FinePace = i128 where 0 <= it <= 1 << 93

pub type Pacing { pub readonly even: FinePace, pub readonly cap: Pace }

pub fn Pacing.new(target_ms: Millis, distance_m: Int, cap: Pace) -> Pacing {
  require distance_m > 0
  claim result.cap == cap

  Pacing { even: i128(target_ms) * ns_per_ms * 1000 / distance_m, cap }
}

// Returns a time for each kilometre. The budget has to be enough to run them all at the cap.
pub fn Pacing.spread(self, budget_ms: Millis, kilometres: [Kilometre]) -> List<Millis> {
  proved require budget_ms >= kilometres.sum(km => km.fastest_ms(@cap))
  claim result.size == kilometres.size
  claim kilometres.is_empty() or result.sum() == budget_ms
  claim every i, km in kilometres { is_within_cap(km, result[i], @cap) }
  claim climbs_are_never_faster(kilometres, result)
  claim ties_go_to_the_earlier(kilometres, result)
  claim is_shared_by_grade(kilometres, result, @even, @cap)

  shared = fit(budget_ms, kilometres.map(km => @leg(km)))
  proof keeps_the_rules(self, kilometres, shared.level, shared.times_ms)
  shared.times_ms
}

// Leading by the climb puts a hillier kilometre at least one level ahead, so an odd millisecond
// can't make a flatter one slower. It moves a pace by less than 0.2 ms.
fn Pacing.leg(self, km: Kilometre) -> Leg {
  graded_leg(km, @even * km.length_m * ticks_per_m, km.climb_m, km.fastest_ms(@cap))
}
