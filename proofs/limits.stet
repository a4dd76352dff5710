// Why the package's limits are just what proved.stet calls sustainable.

part of proved

proof fn is_the_limit(race: Race, km: Kilometre, time_ms: Int) {
  claim is_sustainable(race, km, time_ms) == is_within_limit(km, time_ms, race.cap, race.hills)
  claim is_sustainable(race, km, time_ms) == (time_ms >= km.limit_ms(race.cap, race.hills))
}

proof fn limits_are_the_fastest(race: Race, km_done: Size, times_ms: [Millis]) {
  require is_legal(race, km_done, times_ms)
  claim times_ms.sum() >= race.course[km_done..].sum(km => km.limit_ms(race.cap, race.hills))

  prove every i, km in race.course[km_done..] { times_ms[i] >= km.limit_ms(race.cap, race.hills) }
}
