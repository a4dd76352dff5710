// What must never happen to a runner. Only `never_starts_from_another_plan`, which ties the first
// plan to the others, is stated with the package's own rules and helpers.

part proofs/proved/climbs, proofs/proved/on_plan, proofs/proved/limits

// rebalancer.stet doesn't import this file, so its own line doesn't cover these claims.
must be proved

import ./rebalancer {
  HillFigures, Kilometre, Millis, Pace, Plan, Race, Seconds, Split, rebalance, whole_seconds,
}
import ./first_plan { FirstPlan }
import ./rules/course as course_rules { is_within_limit }
import ./rules/first_plan as first_plan_rules { is_shared_by_effort }
import ./rules/sharing as sharing_rules { climbs_are_never_faster, fair_pace_ns, is_near }
import ./rules/watch as watch_rules { fewest_times_s }

// Nobody is told that time is lost for good if some other way of running the rest, within their
// limits, would get any of it back.
pub proof fn never_gives_up_too_soon(race: Race, recorded: [Split], other_ms: [Millis]) {
  claim if rebalance(race, recorded) returns plan
      and plan.shortfall_ms > 0
      and is_legal(race, plan.km_done, other_ms) {
    plan.elapsed_ms + other_ms.sum() >= race.target_ms + plan.shortfall_ms
  }

  if rebalance(race, recorded) returns plan and is_legal(race, plan.km_done, other_ms) {
    limits_are_the_fastest(race, plan.km_done, other_ms)
  }
}

// Nobody is asked to beat their cap, or their limit on a climb.
pub proof fn never_asks_to_beat_a_limit(race: Race, recorded: [Split]) {
  claim if rebalance(race, recorded) returns plan { is_legal(race, plan.km_done, plan.times_ms) }

  if rebalance(race, recorded) returns plan {
    prove every i, time in plan.times_ms {
      is_sustainable(race, race.course[plan.km_done + i], time)
    } by {
      is_the_limit(race, race.course[plan.km_done + i], time)
    }
  }
}

// Nobody who is still running is pushed to beat their target.
pub proof fn never_asks_to_beat_the_target(race: Race, recorded: [Split]) {
  claim if rebalance(race, recorded) returns plan and plan.km_done < race.course.size {
    plan.elapsed_ms + plan.times_ms.sum() >= race.target_ms
  }
}

// Nobody is given no time at all for a kilometre.
pub proof fn never_gives_a_kilometre_no_time(race: Race, recorded: [Split]) {
  claim if rebalance(race, recorded) returns plan {
    every time in plan.times_ms { time > 0 }
  }
}

// Nobody without hill figures is told that they're behind if an even pace from here would meet
// their target, or that they aren't if it would miss it.
pub proof fn never_misleads_about_being_behind(race: Race, recorded: [Split]) {
  claim if rebalance(race, recorded) returns plan and race.hills is none {
    left_m = race.course[plan.km_done..].sum(km => km.length_m)
    course_m = race.course.sum(km => km.length_m)
    (plan.lost_ms > 0) == (race.target_ms * left_m > (race.target_ms - plan.elapsed_ms) * course_m)
  }
}

// Nobody with hill figures is told that they're behind if the rest of their first plan would get
// them to its finish in time, or that they aren't if it wouldn't.
pub proof fn never_misleads_about_the_first_plan(race: Race, recorded: [Split]) {
  claim if race.hills is not none
      and rebalance(race, []) returns first
      and rebalance(race, recorded) returns plan {
    plan.lost_ms == plan.elapsed_ms + first.times_ms[plan.km_done..].sum() - first.finish_ms
  }

  never_starts_from_another_plan(race, recorded)
}

// Nobody who is exactly on their first plan is told that they've lost time, or given another plan.
pub proof fn never_disturbs_a_runner_on_plan(race: Race, recorded: [Split]) {
  claim if race.hills is not none
      and rebalance(race, []) returns first
      and rebalance(race, recorded) returns plan
      and plan.elapsed_ms == first.times_ms[..plan.km_done].sum() {
    plan.lost_ms == 0 and plan.times_ms == first.times_ms[plan.km_done..]
  }

  never_starts_from_another_plan(race, recorded)
  if race.hills is not none
      and rebalance(race, []) returns first
      and rebalance(race, recorded) returns plan
      and plan.elapsed_ms == first.times_ms[..plan.km_done].sum() {
    stays_on_plan(race, first.times_ms, plan)
  }
}

// Nobody is measured against a plan that they weren't given. The one that they get before any split
// shares the target by effort, and every later one starts from it.
pub proof fn never_starts_from_another_plan(race: Race, recorded: [Split]) {
  claim if race.hills is some(hills) and rebalance(race, []) returns first {
    is_shared_by_effort(race.course, first.times_ms, race.cap, hills)
  }

  claim if race.hills is not none
      and rebalance(race, []) returns first
      and rebalance(race, recorded) returns plan {
    plan.starts_from(first.times_ms, race)
  }

  if race.hills is some(hills)
      and rebalance(race, []) returns first
      and FirstPlan.of(race.course, race.target_ms, race.cap, hills) is some(made) {
    stays_on_plan(race, made.times_ms, first)

    // A runner with no splits is on plan, so they're given the whole of it.
    prove first.times_ms == made.times_ms
  }
}

// Nobody who has real time to make up, a second for each kilometre that's left, has to run a climb
// as fast as the flat, or the flat as fast as a descent, unless both are at the cap. A smaller loss
// could be rounded away.
pub proof fn never_ignores_a_hill(race: Race, recorded: [Split], harder: Size, easier: Size) {
  claim if rebalance(race, recorded) returns plan
      and should_show_the_hill(race, plan, harder, easier) {
    shows_the_hill(race, plan, harder, easier)
  }

  if rebalance(race, recorded) returns plan and should_show_the_hill(race, plan, harder, easier) {
    if race.hills is some(hills) {
      if FirstPlan.of(race.course, race.target_ms, race.cap, hills) is some(first) {
        hills_count_from_first_plan(race, plan, first.times_ms, harder, easier)
      }
    } else {
      hills_count_from_even_pace(race, plan, harder, easier)
    }
  }
}

// Nobody's watch strays a second from their plan, asks them to beat their cap or their limit on a
// climb, or shows a finish that its times don't lead to.
pub proof fn never_misleads_on_a_watch(race: Race, recorded: [Split]) {
  claim if rebalance(race, recorded) returns plan and whole_seconds(race, plan) returns watch {
    is_legal_on_a_watch(race, plan, watch.times_s)
      and watch.finish_ms == plan.elapsed_ms + 1000 * watch.times_s.sum()
  }

  if rebalance(race, recorded) returns plan and whole_seconds(race, plan) returns watch {
    prove every i, time_s in watch.times_s {
      is_sustainable(race, race.course[plan.km_done + i], 1000 * time_s)
    } by {
      is_the_limit(race, race.course[plan.km_done + i], 1000 * time_s)
    }
  }
}

// Nobody's watch finishes a second ahead of their plan. It's only behind if every other choice of
// whole seconds, within their limits, would be as far behind.
pub proof fn never_drifts_on_a_watch(race: Race, recorded: [Split], other_s: [Seconds]) {
  claim if rebalance(race, recorded) returns plan and whole_seconds(race, plan) returns watch {
    watch.finish_ms > plan.finish_ms - 1000
      and if is_legal_on_a_watch(race, plan, other_s) {
        watch.finish_ms <= max(plan.finish_ms, plan.elapsed_ms + 1000 * other_s.sum())
      }
  }

  if rebalance(race, recorded) returns plan and is_legal_on_a_watch(race, plan, other_s) {
    no_watch_has_fewer(race, plan, other_s)
  }
}

// Nobody's watch meets a target that's out of reach. If it's late, the shortfall and what whole
// seconds add are all of that time, and neither takes anything back from the other.
pub proof fn never_hides_lateness_on_a_watch(race: Race, recorded: [Split]) {
  claim if rebalance(race, recorded) returns plan and whole_seconds(race, plan) returns watch {
    added_ms = watch.finish_ms - plan.finish_ms
    if watch.finish_ms <= race.target_ms {
      plan.shortfall_ms == 0
    } else {
      added_ms >= 0 and plan.shortfall_ms + added_ms == watch.finish_ms - race.target_ms
    }
  }
}

// Of two kilometres of equal length, nobody's watch gives fewer seconds to the one with more climb,
// or to the earlier if their climbs are equal.
pub proof fn never_rushes_a_climb_on_a_watch(race: Race, recorded: [Split], a: Size, b: Size) {
  claim if rebalance(race, recorded) returns plan
      and whole_seconds(race, plan) returns watch
      and a < plan.times_ms.size
      and b < plan.times_ms.size {
    km = race.course[plan.km_done + a]
    other = race.course[plan.km_done + b]
    if km.length_m == other.length_m and (km.climb_m > other.climb_m or (km == other and a < b)) {
      watch.times_s[a] >= watch.times_s[b]
    }
  }
}

spec fn is_legal_on_a_watch(race: Race, plan: Plan, times_s: [Seconds]) -> Bool {
  times_s.size == plan.times_ms.size == race.course.size - plan.km_done
    and every i, time_s in times_s {
      -1000 < 1000 * time_s - plan.times_ms[i] < 1000
        and is_sustainable(race, race.course[plan.km_done + i], 1000 * time_s)
    }
}

// Whether the runner has lost a second for each kilometre that's left, and of these two of them,
// the first is the harder.
spec fn should_show_the_hill(race: Race, plan: Plan, harder: Size, easier: Size) -> Bool {
  plan.lost_ms >= 1000 * plan.times_ms.size
    and harder < plan.times_ms.size
    and easier < plan.times_ms.size
    and plan.km_done + plan.times_ms.size == race.course.size
    and is_harder(race.course[plan.km_done + harder], race.course[plan.km_done + easier])
}

spec fn shows_the_hill(race: Race, plan: Plan, harder: Size, easier: Size) -> Bool {
  harder < plan.times_ms.size
    and easier < plan.times_ms.size
    and (plan.times_ms[harder] > plan.times_ms[easier]
      or plan.times_ms[harder] == plan.times_ms[easier] == race.cap)
}

// Whether these are whole kilometres, and go uphill and flat, flat and downhill, or up and down.
spec fn is_harder(km: Kilometre, other: Kilometre) -> Bool {
  km.length_m == other.length_m == 1000 and km.climb_m.sign() > other.climb_m.sign()
}

spec fn is_legal(race: Race, km_done: Size, times_ms: [Millis]) -> Bool {
  km_done + times_ms.size == race.course.size
    and every i, time in times_ms { is_sustainable(race, race.course[km_done + i], time) }
}

// Whether this is no faster than the cap, once any climb is allowed for.
spec fn is_sustainable(race: Race, km: Kilometre, time_ms: Int) -> Bool {
  up = if race.hills is some(hills) and km.climb_m > 0 { hills.up } else { 0 }
  tenths_of_a_percent = min(km.climb_m * 1000 / km.length_m, 300)
  time_ms * 1000 * 10_000 >= race.cap * km.length_m * (10_000 + up * tenths_of_a_percent)
}
