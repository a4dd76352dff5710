// Why the package's limits are just what proved.stet calls sustainable.

part of proved

proof fn is_the_limit(race: Race, km: Kilometre, time_ms: Int) {
  claim is_sustainable(race, km, time_ms) == is_within_limit(km, time_ms, race.cap, race.hills)
  claim is_sustainable(race, km, time_ms) == (time_ms >= km.limit_ms(race.cap, race.hills))
}

proof fn limits_are_the_fastest(race: Race, km_done: Size, times_ms: [Millis]) {
  require is_legal(race, km_done, times_ms)
  claim times_ms.sum() >= race.course[km_done..].sum(km => km.limit_ms(race.cap, race.hills))

  prove every i, km in race.course[km_done..] { times_ms[i] >= km.limit_ms(race.cap, race.hills) }
}

proof fn no_watch_has_fewer(race: Race, plan: Plan, times_s: [Seconds]) {
  require is_legal_on_a_watch(race, plan, times_s)

  spec fewest = fewest_times_s(race.course[plan.km_done..], plan.times_ms, race.cap, race.hills)
  claim times_s.sum() >= fewest.sum()

  prove every i, time_s in times_s { time_s >= fewest[i] } by {
    is_the_limit(race, race.course[plan.km_done + i], 1000 * time_s)
  }
}
