// What must never happen to a runner, stated without the package's own rules and helpers.

part proofs/climbs

// rebalancer.stet doesn't import this file, so its own line doesn't cover these claims.
must be proved

import ./rebalancer { Kilometre, Millis, Pace, Plan, Race, Split, rebalance }
import ./shares { fair_pace_ns, has_its_share }

// Nobody is told that time is lost for good if some other way of running the rest, within their
// limits, would get any of it back.
pub proof fn never_gives_up_too_soon(race: Race, recorded: [Split], other_ms: [Millis]) {
  claim if rebalance(race, recorded) returns plan
      and plan.shortfall_ms > 0
      and is_legal(race, plan.km_done, other_ms) {
    plan.elapsed_ms + other_ms.sum() >= race.target_ms + plan.shortfall_ms
  }
}

// Nobody who is still running is pushed to beat their target, or given no time for a kilometre.
pub proof fn never_asks_too_much(race: Race, recorded: [Split]) {
  claim if rebalance(race, recorded) returns plan and plan.km_done < race.course.size {
    plan.elapsed_ms + plan.times_ms.sum() >= race.target_ms
      and every time in plan.times_ms { time > 0 }
  }
}

// Nobody without hill figures is told that they're behind if an even pace from here would meet
// their target, or that they aren't if it would miss it.
pub proof fn never_misleads_about_being_behind(race: Race, recorded: [Split]) {
  claim if rebalance(race, recorded) returns plan and race.hills is none {
    left_m = race.course[plan.km_done..].sum(km => km.length_m)
    course_m = race.course.sum(km => km.length_m)
    (plan.lost_ms > 0) == (race.target_ms * left_m > (race.target_ms - plan.elapsed_ms) * course_m)
  }
}

// Nobody who has real time to make up, a second for each kilometre that's left, has to run a climb
// as fast as the flat, or the flat as fast as a descent, unless both are at the cap. A smaller loss
// could be rounded away.
pub proof fn never_ignores_a_hill(race: Race, recorded: [Split], harder: Size, easier: Size) {
  claim if rebalance(race, recorded) returns plan
      and plan.lost_ms >= 1000 * plan.times_ms.size
      and harder < plan.times_ms.size
      and easier < plan.times_ms.size
      and is_harder(race.course[plan.km_done + harder], race.course[plan.km_done + easier]) {
    plan.times_ms[harder] > plan.times_ms[easier]
      or plan.times_ms[harder] == plan.times_ms[easier] == race.cap
  }

  if rebalance(race, recorded) returns plan { hills_count(race, plan, harder, easier) }
}

// Whether these are whole kilometres, and go uphill and flat, flat and downhill, or up and down.
spec fn is_harder(km: Kilometre, other: Kilometre) -> Bool {
  km.length_m == other.length_m == 1000 and km.climb_m.sign() > other.climb_m.sign()
}

spec fn is_legal(race: Race, km_done: Size, times_ms: [Millis]) -> Bool {
  km_done + times_ms.size == race.course.size
    and every i, time in times_ms { is_sustainable(race, race.course[km_done + i], time) }
}

// Whether this is no faster than the cap, once any climb is allowed for.
spec fn is_sustainable(race: Race, km: Kilometre, time_ms: Int) -> Bool {
  up = if race.hills is some(hills) and km.climb_m > 0 { hills.up } else { 0 }
  tenths_of_a_percent = min(km.climb_m * 1000 / km.length_m, 300)
  time_ms * 1000 * 10_000 >= race.cap * km.length_m * (10_000 + up * tenths_of_a_percent)
}
