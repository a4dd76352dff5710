// Why a runner who is on their first plan is given the rest of it. The times that are left all move
// the same way, so if their total is unchanged, none of them has moved.

part of proved

proof fn stays_on_plan(race: Race, first_ms: [Millis], plan: Plan) {
  require plan.follows_the_rules(race), plan.starts_from(first_ms, race)
  require plan.elapsed_ms == first_ms[..plan.km_done].sum()
  require first_ms.sum()
    == max(race.target_ms, race.course.sum(km => km.limit_ms(race.cap, race.hills)))
  require every i, km in race.course { first_ms[i] >= km.limit_ms(race.cap, race.hills) }
  claim plan.times_ms == first_ms[plan.km_done..]

  rest_ms = first_ms[plan.km_done..]
  prove rest_ms.sum() >= race.course[plan.km_done..].sum(km => km.limit_ms(race.cap, race.hills))
}
