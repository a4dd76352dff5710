// Respreads the time that a runner has lost over the kilometres that are still to run.

pub module

part rules/rebalancer

must be proved
must only panic explicitly

import error
import grants
import json { Json }
import ./course
import ./even_pace { EvenPace }
import ./first_plan { FirstPlan }
import ./rules/course as course_rules { is_within_cap, is_within_limit }
import ./rules/even_pace as even_pace_rules { is_shared_by_grade }
import ./rules/first_plan as first_plan_rules { are_no_longer, is_shared_from }
import ./rules/sharing as sharing_rules { climbs_are_never_faster, ties_go_to_the_earlier }
import ./rules/watch as watch_rules { is_rounded_fairly, nearest_total_s }
import ./splits { furthest, is_furthest }
import ./watch { round_times }

pub type Millis = course.Millis
pub type Seconds = course.Seconds
pub type Pace = course.Pace
pub type Length = course.Length
pub type Climb = course.Climb
pub type Kilometre = course.Kilometre
pub type HillFigure = course.HillFigure
pub type HillFigures = course.HillFigures
pub type Split = splits.Split
pub type SplitError = splits.SplitError
pub type WatchPlan = watch.WatchPlan

// The kilometres in the order that they're run.
pub type Course = List<Kilometre> where it.size > 0

// `cap` is the runner's fastest sustainable pace, in milliseconds for each kilometre. With `hills`,
// the race is planned at an even effort, and not at an even pace.
pub data Race { course: Course, target_ms: Millis, cap: Pace, hills: HillFigures? = none }

pub data Plan {
  km_done: Size,
  elapsed_ms: Millis,
  // Time behind an even pace, or with `hills` the first plan. It's negative if ahead.
  lost_ms: Int,
  times_ms: List<Millis>,  // `times_ms[i]` is for `course[km_done + i]`.
  finish_ms: Millis,
  shortfall_ms: Millis,  // The time that can't be recovered.
}

// Even the earliest finish, or with hill figures the first plan's, is more milliseconds than an Int
// holds. From `whole_seconds`, it's the watch's finish.
pub data FinishTooLate {}

FinishTooLate is Shown {
  fn text(self) -> Text { "the finish time is too large to represent" }
}

// `splits` has no default, or some other document would pass for a runner who hasn't started.
data SplitsReply is Json { splits: List<Split> }

// The name that the package asks `grants.Site` for.
pub const service_name = "coaching"

// Fetches a run's splits from the coaching service, and plans the rest of the race. By default it
// makes one try, since a caller that follows a race will soon ask again.
pub fn fetch_plan(
  race: Race,
  run_id: Str,
  client: grants.SiteClient = grants.site(service_name),
) -> Plan fails error.Error | SplitError | FinishTooLate uses grants.Site, Clock, tasks {
  claim if succeeds { result.follows_the_rules(race) }

  // It fetches this run's splits once, and the outcome is what `rebalance` makes of them.
  claim fetch_splits.calls.size == 1
  claim before fetch_splits(id, through) { id == run_id and identical(through, client) }
  claim succeeds == any fetch_splits(_, _) returned recorded { rebalance(race, recorded) succeeds }
  claim if succeeds {
    any fetch_splits(_, _) returned recorded { result == rebalance(race, recorded) }
  }

  rebalance(race, fetch_splits(run_id, client))
}

// Returns a run's splits as the service sent them.
pub fn fetch_splits(
  run_id: Str,
  client: grants.SiteClient = grants.site(service_name),
) -> List<Split> fails error.Error uses grants.Site, Clock, tasks {
  // It asks the caller's client once, and never refuses or changes a reply that was decoded.
  claim grants.SiteClient.get_json<SplitsReply>.calls.size == 1
  claim before grants.SiteClient.get_json<SplitsReply>(through, _) { identical(through, client) }
  claim succeeds == grants.SiteClient.get_json<SplitsReply> returned _
  claim if succeeds {
    any grants.SiteClient.get_json<SplitsReply>(_, _) returned reply { result == reply.splits }
  }

  client.get_json<SplitsReply>("/runs/{run_id}/splits").splits
}

// Plans the rest of a race from the splits recorded so far, which may be in any order.
pub fn rebalance(race: Race, recorded: [Split]) -> Plan fails SplitError | FinishTooLate {
  // There's a plan whenever the splits make sense, and it starts from the furthest of them.
  claim succeeds == any last in recorded + [Split { km: 0, elapsed_ms: 0 }] {
    is_furthest(last, recorded)
      and last.km <= race.course.size
      and race.earliest_finish_ms(last.km, last.elapsed_ms) <= Int.max_value()
      and (race.hills is none or race.earliest_finish_ms(0, 0) <= Int.max_value())
  }

  claim if fails SplitError(problem) { problem.is_true_of(recorded, race.course.size) }
  claim if fails FinishTooLate(_) {
    any last in recorded + [Split { km: 0, elapsed_ms: 0 }] {
      is_furthest(last, recorded) and last.km <= race.course.size
    }
  }

  claim never panics
  claim terminates

  claim if succeeds {
    is_furthest(Split { km: result.km_done, elapsed_ms: result.elapsed_ms }, recorded)
  }

  claim if succeeds { result.follows_the_rules(race) }
  claim if succeeds { result.is_for(race) }  // So `whole_seconds` accepts it.
  claim if succeeds and race.hills is none { result.reports_lost_time(race) }
  claim if succeeds and race.hills is none { result.shares_time_by_grade(race) }
  claim if succeeds and race.hills is some(hills) {
    FirstPlan.of(race.course, race.target_ms, race.cap, hills) is some(first)
      and result.starts_from(first.times_ms, race)
  }

  claim if succeeds {
    ties_go_to_the_earlier(race.course[result.km_done..], result.times_ms)
  }

  last = furthest(recorded, race.course.size)
  remaining = race.course[last.km..]
  total_limit_ms = remaining.sum(km => km.limit_ms(race.cap, race.hills))
  earliest_finish_ms = Millis.of(total_limit_ms + last.elapsed_ms) else fail FinishTooLate {}

  // Once the race is over, there's nothing left to spend any spare time on.
  finish_ms = if remaining.is_empty() {
    last.elapsed_ms
  } else {
    max(race.target_ms, earliest_finish_ms)
  }

  budget_ms = finish_ms - last.elapsed_ms
  (due_ms, times_ms) = if race.hills is some(hills) {
    first = FirstPlan.of(race.course, race.target_ms, race.cap, hills) else fail FinishTooLate {}
    (first.due_ms(last.km), first.replan(last.km, budget_ms))
  } else {
    even = EvenPace.of(race.course, race.target_ms, race.cap)
    (even.due_ms(last.km), even.replan(last.km, budget_ms))
  }

  Plan {
    km_done: last.km,
    elapsed_ms: last.elapsed_ms,
    lost_ms: last.elapsed_ms - due_ms,
    times_ms,
    finish_ms,
    shortfall_ms: max(finish_ms - race.target_ms, 0),
  }
}

// Rounds a plan's times to whole seconds, for a watch. The plan has to be one for this race.
pub fn whole_seconds(race: Race, plan: Plan) -> WatchPlan fails FinishTooLate {
  require plan.is_for(race)
  spec kilometres = race.course[plan.km_done..]
  spec total_s = nearest_total_s(kilometres, plan.times_ms, race.cap, race.hills)
  claim succeeds == (plan.elapsed_ms + 1000 * total_s <= Int.max_value())
  claim if succeeds {
    result.times_s.sum() == total_s
      and result.finish_ms == plan.elapsed_ms + 1000 * result.times_s.sum()
      and is_rounded_fairly(kilometres, plan.times_ms, result.times_s, race.cap, race.hills)
  }

  claim never panics
  claim terminates

  remaining = race.course[plan.km_done..]
  round_times(remaining, plan.times_ms, plan.elapsed_ms, race.cap, race.hills)
    else fail FinishTooLate {}
}

// Whether there's a time for each kilometre that's left of this race, and none beats its limit.
fn Plan.is_for(self, race: Race) -> Bool {
  if @km_done + @times_ms.size != race.course.size { return false }

  for i, km in race.course[@km_done..] {
    if @times_ms[i] < km.limit_ms(race.cap, race.hills) { return false }
  }

  true
}
