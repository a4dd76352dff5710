// Prints a new plan, in whole seconds, for a runner who is partway through a hilly marathon. It
// takes the id of a run, and calls the coaching service at COACH_URL.

import cli
import grants
import rebalancer { Climb, HillFigures, Kilometre, Millis, Plan, Race, Seconds, WatchPlan }
import settings
import unicode
import web

const climbs: List<Climb> = [
  2, -3, 0, 8, 14, 5, -12, -9, 0, 3, -2, 0, 6, 11, -4, -15, -3, 0, 1, 4, 0,
  -6, 0, 12, 25, 38, 9, -22, -41, -14, 0, 3, 18, 30, -8, -27, -16, -5, 0, 2, -4, 0,
]

// The target is 3:30:00, and the runner can't sustain more than 4:40 for a flat kilometre. Each 1%
// of climb makes a kilometre 3% longer for them, and each 1% of descent 1.5% shorter.
const marathon = Race {
  course: climbs.map(climb_m => Kilometre { climb_m }) + [Kilometre { length_m: 195 }],
  target_ms: 210 * 60_000,
  cap: 280_000,
  hills: HillFigures { up: 30, down: 15 },
}

// Prints a new plan for a marathon.
data Options { run_id: Text }

Options is cli.Cli { run_id as "RUN" }

fn main() -> u8 {
  options = cli.read<Options>("demo") catch e { return cli.report(e) }
  url = settings.url("COACH_URL") else {
    Log.line("set COACH_URL to the coaching service's address")
    return 2
  }

  // The package can make this one request, and no other.
  service = web.Client { site: web.site(url) }
  with grants.Site = grants.allow(service, [grants.get("/runs/{options.run_id}/splits")]) {
    Console.print(report(marathon, rebalancer.fetch_plan(marathon, options.run_id)))
  }

  0
}

fn report(race: Race, plan: Plan) -> Text {
  watch = rebalancer.whole_seconds(race, plan)
  var rows: List<List<Text>> = [["km", "length", "climb", "time"]]
  for i, time_s in watch.times_s {
    km = race.course[plan.km_done + i]
    rows.push(["{plan.km_done + i + 1}", "{km.length_m} m", "{km.climb_m} m", whole_clock(time_s)])
  }

  standing = if plan.lost_ms < 0 { "ahead" } else { "behind" }

  """
    After km {plan.km_done}: {clock(plan.lost_ms.abs())} {standing}
    {unicode.format_table(rows, [:right, :right, :right, :right]).trim_end()}
    Finish in {clock(watch.finish_ms)}: {outcome(race, plan, watch)}
    """
}

// What whole seconds add is kept apart from the shortfall, since a later plan may win it back.
fn outcome(race: Race, plan: Plan, watch: WatchPlan) -> Text {
  if watch.finish_ms <= race.target_ms { return "on target" }

  var parts = List<Text>()
  if plan.shortfall_ms > 0 { parts.push("{clock(plan.shortfall_ms)} can't be recovered") }

  added_ms = watch.finish_ms - plan.finish_ms
  if added_ms > 0 { parts.push("whole seconds add {clock(added_ms)}") }

  parts.join(", and ")
}

fn clock(ms: Millis) -> Text { "{whole_clock(ms / 1000)}.{(ms % 1000).zero_pad(3)}" }

fn whole_clock(time_s: Seconds) -> Text {
  minutes = time_s / 60
  seconds = (time_s % 60).zero_pad(2)
  if minutes < 60 { return "{minutes}:{seconds}" }
  "{minutes / 60}:{(minutes % 60).zero_pad(2)}:{seconds}"
}
