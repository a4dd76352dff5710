// Why a runner who is on their first plan is given the rest of it. The times that are left all move
// the same way, so if their total is unchanged, none of them has moved.

part of proved

proof fn stays_on_plan(race: Race, first_ms: [Millis], plan: Plan) {
  require plan.follows_the_rules(race), plan.starts_from(first_ms, race)
  require plan.elapsed_ms == first_ms[..plan.km_done].sum()
  require first_ms.sum()
    == max(race.target_ms, race.course.sum(km => km.limit_ms(race.cap, race.hills)))
  require every i, km in race.course { first_ms[i] >= km.limit_ms(race.cap, race.hills) }
  claim plan.times_ms == first_ms[plan.km_done..]

  rest_ms = first_ms[plan.km_done..]
  prove first_ms[..plan.km_done].sum()
    >= race.course[..plan.km_done].sum(km => km.limit_ms(race.cap, race.hills))
  prove rest_ms.sum() >= race.course[plan.km_done..].sum(km => km.limit_ms(race.cap, race.hills))
  prove plan.times_ms.sum() == rest_ms.sum()
  if are_no_longer(plan.times_ms, rest_ms) {
    none_has_moved(plan.times_ms, rest_ms)
  } else {
    none_has_moved(rest_ms, plan.times_ms)
  }
}

proof fn none_has_moved(times_ms: [Millis], most_ms: [Millis]) {
  require are_no_longer(times_ms, most_ms), times_ms.sum() == most_ms.sum()
  claim times_ms == most_ms

  if times_ms.is_empty() { return }
  prove times_ms[1..].sum() <= most_ms[1..].sum()
  none_has_moved(times_ms[1..], most_ms[1..])
}
