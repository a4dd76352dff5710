// Why a second's loss for each kilometre always shows on the hills. It takes a steep rate to make
// up that much, and at a steep rate even a metre of climb is worth more than the rounding.

part of proved

// At this rate, a metre of climb is worth 5 ms, and no kilometre makes up more than 950 ms.
const steep_rate = -5_000_000

proof fn hills_count(race: Race, plan: Plan, harder: Size, easier: Size) {
  require race.hills is none
  require plan.follows_the_rules(race),
    plan.reports_lost_time(race),
    plan.shares_time_by_grade(race)
  claim if plan.lost_ms >= 1000 * plan.times_ms.size
      and harder < plan.times_ms.size
      and easier < plan.times_ms.size
      and is_harder(race.course[plan.km_done + harder], race.course[plan.km_done + easier]) {
    plan.times_ms[harder] > plan.times_ms[easier]
      or plan.times_ms[harder] == plan.times_ms[easier] == race.cap
  }

  left = race.course[plan.km_done..]
  times = plan.times_ms
  if plan.lost_ms < 1000 * times.size or harder >= times.size or easier >= times.size { return }
  if not is_harder(left[harder], left[easier]) { return }

  // A plan with a shortfall has every kilometre at the cap.
  if plan.shortfall_ms > 0 { return }

  even_ns = race.target_ms * 1_000_000_000 / race.course.sum(km => km.length_m)
  under_even_pace(race, plan, even_ns)
  prove every rate: i128 {
    if every i, km in left { has_its_share(km, times[i], even_ns, rate, race.cap) } {
      times[harder] > times[easier] or times[harder] == times[easier] == race.cap
    }
  } by {
    if rate > steep_rate {
      makes_up_little(left, times, even_ns, rate, race.cap)
    } else {
      prove fair_pace_ns(left[harder], even_ns, rate)
        >= fair_pace_ns(left[easier], even_ns, rate) + 5_000_000
    }
  }
}

// A plan that meets the target makes up all of the lost time, give or take the rounding.
proof fn under_even_pace(race: Race, plan: Plan, even_ns: Int) {
  require plan.reports_lost_time(race), plan.times_ms.sum() == race.target_ms - plan.elapsed_ms
  require even_ns == race.target_ms * 1_000_000_000 / race.course.sum(km => km.length_m)
  claim (plan.times_ms.sum() + plan.lost_ms - 1) * 1_000_000_000
    <= (even_ns + 1) * race.course[plan.km_done..].sum(km => km.length_m)

  run_m = race.course[..plan.km_done].sum(km => km.length_m)
  left_m = race.course[plan.km_done..].sum(km => km.length_m)
  covers_the_rest(race.target_ms, plan.elapsed_ms - plan.lost_ms, run_m, left_m, even_ns)
}

// At a gentler rate, each kilometre makes up under 960 ms, even with the rounding.
proof fn makes_up_little(left: [Kilometre], times: [Millis], even_ns: Int, rate: Int, cap: Pace) {
  require rate > steep_rate, times.size == left.size
  require every i, km in left { has_its_share(km, times[i], even_ns, rate, cap) }
  claim (times.sum() + 960 * left.size) * 1_000_000_000
    >= (even_ns + 1) * left.sum(km => km.length_m)

  if left.is_empty() { return }
  km = left[0]
  mul_monotonic(even_ns - 950_000_000, fair_pace_ns(km, even_ns, rate), km.length_m)
  makes_up_little(left[1..], times[1..], even_ns, rate, cap)
}

// The even pace, rounded up, covers what's left in no less than the time that's due for it.
proof fn covers_the_rest(target_ms: Int, due_ms: Int, run_m: Int, left_m: Int, even_ns: Int) {
  require run_m + left_m > 0, left_m >= 0
  require target_ms * run_m < (due_ms + 1) * (run_m + left_m)
  require target_ms * 1_000_000_000 <= (even_ns + 1) * (run_m + left_m)
  claim (target_ms - due_ms - 1) * 1_000_000_000 <= (even_ns + 1) * left_m

  course_m = run_m + left_m
  mul_monotonic(target_ms * 1_000_000_000, (even_ns + 1) * course_m, left_m)
}

// The same holds with hill figures, since the first plan never has the harder kilometre faster.
proof fn hills_count_from(
  first_ms: [Millis],
  race: Race,
  hills: HillFigures,
  plan: Plan,
  harder: Size,
  easier: Size,
) {
  require race.hills == hills, plan.follows_the_rules(race), plan.starts_from(first_ms, race)
  require climbs_are_never_faster(race.course, first_ms), first_ms.sum() >= race.target_ms
  claim if plan.lost_ms >= 1000 * plan.times_ms.size
      and harder < plan.times_ms.size
      and easier < plan.times_ms.size
      and is_harder(race.course[plan.km_done + harder], race.course[plan.km_done + easier]) {
    plan.times_ms[harder] > plan.times_ms[easier]
      or plan.times_ms[harder] == plan.times_ms[easier] == race.cap
  }

  left = race.course[plan.km_done..]
  rest_ms = first_ms[plan.km_done..]
  times = plan.times_ms
  if plan.lost_ms < 1000 * times.size or harder >= times.size or easier >= times.size { return }
  if not is_harder(left[harder], left[easier]) { return }

  // A plan with a shortfall has every kilometre at its limit.
  if plan.shortfall_ms > 0 {
    prove every i, km in left { times[i] >= km.limit_ms(race.cap, race.hills) } by {
      is_the_limit(race, km, times[i])
    }

    prove times[easier] == race.cap
    return
  }

  // The first plan takes at least the target, so all of the lost time has to be made up.
  prove times.sum() + plan.lost_ms <= rest_ms.sum()
  prove every rate: i128 {
    if every i, km in left {
      has_its_share_from(rest_ms[i], km, times[i], rate, race.cap, hills)
    } {
      times[harder] > times[easier] or times[harder] == times[easier] == race.cap
    }
  } by {
    if rate > steep_rate {
      makes_up_little_of(rest_ms, left, times, rate, race.cap, hills)
    } else {
      prove fair_pace_ns(left[harder], 0, rate) >= fair_pace_ns(left[easier], 0, rate) + 5_000_000
    }
  }
}

// At a gentler rate, each kilometre makes up under 960 ms of its time in the first plan.
proof fn makes_up_little_of(
  first_ms: [Millis],
  left: [Kilometre],
  times: [Millis],
  rate: Int,
  cap: Pace,
  hills: HillFigures,
) {
  require rate > steep_rate, first_ms.size == times.size == left.size
  require every i, km in left {
    has_its_share_from(first_ms[i], km, times[i], rate, cap, hills)
  }

  claim times.sum() + 960 * left.size >= first_ms.sum()

  if left.is_empty() { return }
  km = left[0]
  mul_monotonic(-950_000_000, fair_pace_ns(km, 0, rate), km.length_m)
  makes_up_little_of(first_ms[1..], left[1..], times[1..], rate, cap, hills)
}
