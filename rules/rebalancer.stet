// The rules for a whole plan. An importer's own claims can use the public ones.

part of rebalancer

spec fn Race.earliest_finish_ms(self, km_done: Int, elapsed_ms: Int) -> Int {
  if not 0 <= km_done <= @course.size { return elapsed_ms }
  elapsed_ms + @course[km_done..].sum(km => km.limit_ms(@cap, @hills))
}

// The rules of SPEC.md. With hill figures, the fastest legal total goes by the climbs' limits.
pub spec fn Plan.follows_the_rules(self, race: Race) -> Bool {
  if @km_done + @times_ms.size != race.course.size { return false }

  remaining = race.course[@km_done..]
  total_limit_ms = remaining.sum(km => km.limit_ms(race.cap, race.hills))
  allowed_ms = race.target_ms - @elapsed_ms
  (remaining.is_empty() or @times_ms.sum() == max(allowed_ms, total_limit_ms))
    and @shortfall_ms == max(total_limit_ms - allowed_ms, 0)
    and @finish_ms == @elapsed_ms + @times_ms.sum()
    and climbs_are_never_faster(remaining, @times_ms)
    and every i, km in remaining { is_within_cap(km, @times_ms[i], race.cap) }
    and every i, km in remaining { is_within_limit(km, @times_ms[i], race.cap, race.hills) }
}

// Whether `lost_ms` is how far the runner is behind an even pace, rounded up. The metres are added
// up here, so that a slip in `distance_m` can't change the rule too.
pub spec fn Plan.reports_lost_time(self, race: Race) -> Bool {
  if @km_done > race.course.size { return false }

  run_m = race.course[..@km_done].sum(km => km.length_m)
  course_m = race.course.sum(km => km.length_m)
  due_ms = @elapsed_ms - @lost_ms
  due_ms * course_m <= race.target_ms * run_m < (due_ms + 1) * course_m
}

// Whether the difference from an even pace to the target is shared out by length and grade.
pub spec fn Plan.shares_time_by_grade(self, race: Race) -> Bool {
  if @km_done > race.course.size { return false }

  even_ns = race.target_ms * 1_000_000_000 / race.course.sum(km => km.length_m)
  is_shared_by_grade(race.course[@km_done..], @times_ms, even_ns, race.cap)
}

// Whether the race has hill figures, and lost time and the shares are measured from these times for
// its whole course. The kilometres that are left all move the same way from there.
pub spec fn Plan.starts_from(self, first_ms: [Millis], race: Race) -> Bool {
  hills = race.hills else return false
  if not @km_done <= first_ms.size == race.course.size { return false }

  rest_ms = first_ms[@km_done..]
  @lost_ms == @elapsed_ms - first_ms[..@km_done].sum()
    and is_shared_from(rest_ms, race.course[@km_done..], @times_ms, race.cap, hills)
    and (are_no_longer(@times_ms, rest_ms) or are_no_longer(rest_ms, @times_ms))
}
