// Why a second's loss for each kilometre always shows on the hills. It takes a steep rate to make
// up that much, and at a steep rate even a metre of climb is worth more than the rounding.
//
// The planners differ only in the times that they start from, so `hills_count` makes the argument
// for any starts, and the lemmas after it show that each planner's will do.

part of proved

// A start is a pace in nanoseconds for each 1,000 metres, times a length. This many make 1 ms.
const start_per_ms = 1_000_000_000

// At this rate, a metre of climb is worth 5 ms. At a gentler one, even the largest share, which is
// 190, makes up less than 950 ms.
const steep_rate = -5_000_000

// That's the 950 ms, with room for the rounding, and is still short of a second.
const most_made_up_ms = 960

proof fn hills_count(race: Race, plan: Plan, starts: [Int], harder: Size, easier: Size) {
  require plan.follows_the_rules(race), should_show_the_hill(race, plan, harder, easier)

  spec left = race.course[plan.km_done..]
  spec times = plan.times_ms

  require any rate: i128 { have_their_shares(race, left, starts, times, rate) }
  require starts[harder] >= starts[easier]
  require plan.shortfall_ms > 0 or makes_up_a_lot(starts, times)

  claim shows_the_hill(race, plan, harder, easier)

  // A plan with a shortfall has every kilometre at its limit.
  if plan.shortfall_ms > 0 {
    prove every i, km in left { times[i] >= km.limit_ms(race.cap, race.hills) } by {
      is_the_limit(race, km, times[i])
    }

    prove times[easier] == race.cap
    return
  }

  prove every rate: i128 {
    if have_their_shares(race, left, starts, times, rate) {
      shows_the_hill(race, plan, harder, easier)
    }
  } by {
    if rate > steep_rate {
      makes_up_little(race, left, starts, times, rate)
    } else {
      prove fair_pace_ns(left[harder], 0, rate) >= fair_pace_ns(left[easier], 0, rate) - steep_rate
    }
  }
}

// Whether each kilometre has moved from its start by its share at this rate, or is at its limit.
spec fn have_their_shares(
  race: Race,
  left: [Kilometre],
  starts: [Int],
  times: [Millis],
  rate: Int,
) -> Bool {
  starts.size == times.size == left.size and every i, km in left {
    fair_ms = (starts[i] + fair_pace_ns(km, 0, rate) * km.length_m) / start_per_ms
    is_near(times[i], fair_ms, km.limit_ms(race.cap, race.hills))
  }
}

spec fn makes_up_a_lot(starts: [Int], times: [Millis]) -> Bool {
  (times.sum() + most_made_up_ms * times.size) * start_per_ms < starts.sum()
}

proof fn makes_up_little(race: Race, left: [Kilometre], starts: [Int], times: [Millis], rate: Int) {
  require rate > steep_rate, have_their_shares(race, left, starts, times, rate)
  claim not makes_up_a_lot(starts, times)

  if left.is_empty() { return }
  km = left[0]
  mul_monotonic(190 * steep_rate, fair_pace_ns(km, 0, rate), km.length_m)
  makes_up_little(race, left[1..], starts[1..], times[1..], rate)
}

// The first plan never has the harder kilometre faster. It takes at least the target, so a plan
// that meets the target makes up all of the lost time.
proof fn hills_count_from_first_plan(
  race: Race,
  plan: Plan,
  first_ms: [Millis],
  harder: Size,
  easier: Size,
) {
  require plan.follows_the_rules(race), should_show_the_hill(race, plan, harder, easier)
  require plan.starts_from(first_ms, race)
  require climbs_are_never_faster(race.course, first_ms), first_ms.sum() >= race.target_ms
  claim shows_the_hill(race, plan, harder, easier)

  rest_ms = first_ms[plan.km_done..]
  starts = rest_ms.map(time => time * start_per_ms)
  prove starts.sum() == rest_ms.sum() * start_per_ms
  prove plan.shortfall_ms > 0 or plan.times_ms.sum() + plan.lost_ms <= rest_ms.sum()
  hills_count(race, plan, starts, harder, easier)
}

// An even pace starts kilometres of equal length at the same time.
proof fn hills_count_from_even_pace(race: Race, plan: Plan, harder: Size, easier: Size) {
  require plan.follows_the_rules(race), should_show_the_hill(race, plan, harder, easier)
  require race.hills is none, plan.reports_lost_time(race), plan.shares_time_by_grade(race)
  claim shows_the_hill(race, plan, harder, easier)

  left = race.course[plan.km_done..]
  even_ns = race.target_ms * start_per_ms / race.course.sum(km => km.length_m)
  starts = left.map(km => even_ns * km.length_m)
  prove starts.sum() == even_ns * left.sum(km => km.length_m)
  if plan.shortfall_ms == 0 { under_even_pace(race, plan, even_ns) }
  hills_count(race, plan, starts, harder, easier)
}

// A plan that meets the target makes up all of the lost time, give or take the rounding.
proof fn under_even_pace(race: Race, plan: Plan, even_ns: Int) {
  require plan.reports_lost_time(race), plan.times_ms.sum() == race.target_ms - plan.elapsed_ms
  require even_ns == race.target_ms * start_per_ms / race.course.sum(km => km.length_m)
  claim (plan.times_ms.sum() + plan.lost_ms - 1) * start_per_ms
    <= (even_ns + 1) * race.course[plan.km_done..].sum(km => km.length_m)

  run_m = race.course[..plan.km_done].sum(km => km.length_m)
  left_m = race.course[plan.km_done..].sum(km => km.length_m)
  covers_the_rest(race.target_ms, plan.elapsed_ms - plan.lost_ms, run_m, left_m, even_ns)
}

// The even pace, rounded up, covers what's left in no less than the time that's due for it.
proof fn covers_the_rest(target_ms: Int, due_ms: Int, run_m: Int, left_m: Int, even_ns: Int) {
  require run_m + left_m > 0, left_m >= 0
  require target_ms * run_m < (due_ms + 1) * (run_m + left_m)
  require target_ms * start_per_ms <= (even_ns + 1) * (run_m + left_m)
  claim (target_ms - due_ms - 1) * start_per_ms <= (even_ns + 1) * left_m

  course_m = run_m + left_m
  mul_monotonic(target_ms * start_per_ms, (even_ns + 1) * course_m, left_m)
}
