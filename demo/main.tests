import rebalancer { Split }
import server/scenarios { FakeResponse, PeerRequest, Peers, peer_address, run_command, set_peer }

with rebalancer

test "the report has a row for each kilometre that's left" {
  grants.Site.record("ann", km: 40, elapsed_ms: 11_950_000)
  plan = rebalancer.fetch_plan(marathon, "ann")
  expect plan.times_ms == [295_151, 296_945, 57_904]
  expect report(marathon, plan) == """
    After km 40: 0:00.830 ahead
    km  length  climb  time
    41  1000 m   -4 m  4:55
    42  1000 m    0 m  4:57
    43   195 m    0 m  0:58
    Finish in 3:30:00.000: on target
    """
}

fn last_line(text: Str) -> Str {
  text.cut_last('\n').1 else panic("a report has several lines")
}

fn finish_after(km: Size, elapsed_ms: Millis) -> Text {
  grants.Site.record("ann", km, elapsed_ms)
  last_line(report(marathon, rebalancer.fetch_plan(marathon, "ann")))
}

test "a runner who can still make the target isn't told that time can't be recovered" {
  expect finish_after(21, 6_540_000) == "Finish in 3:30:02.000: whole seconds add 0:02.000"
}

test "the report gives the shortfall, and then what whole seconds add" {
  expect finish_after(21, 7_000_000)
    == "Finish in 3:37:34.000: 7:29.680 can't be recovered, and whole seconds add 0:04.320"
  expect finish_after(42, 12_610_000)
    == "Finish in 3:31:05.000: 1:04.600 can't be recovered, and whole seconds add 0:00.400"
}

test "the report isn't on target if only the plan's milliseconds would be" {
  grants.Site.record("ann", km: 42, elapsed_ms: 12_545_300)
  plan = rebalancer.fetch_plan(marathon, "ann")
  expect plan.times_ms == [54_700] and plan.shortfall_ms == 0

  text = report(marathon, plan)
  expect text.ends_with("0:55\nFinish in 3:30:00.300: whole seconds add 0:00.300")
}

test "whole seconds add nothing to a race that's over" {
  expect finish_after(43, 12_660_000) == "Finish in 3:31:00.000: 1:00.000 can't be recovered"
}

// Reads a time such as 7:29.680 or 3:30:00.000.
fn ms_in(time: Str) -> Int {
  [whole, odd_ms] = time.split('.').list() else panic("a time has milliseconds")
  var time_s = 0
  for figure in whole.split(':') { time_s = time_s * 60 + number_in(figure) }
  time_s * 1000 + number_in(odd_ms)
}

fn number_in(digits: Str) -> Int { digits.to_int() else panic("a time is made of numbers") }

// Reads the last line as a runner would, and holds it to the plan and the watch.
fn expect_a_true_finish(race: Race, plan: Plan) {
  line = last_line(report(race, plan)).trim_prefix("Finish in ")
  [finish, outcome] = line.split_text(": ").list() else panic("a finish has an outcome")
  expect ms_in(finish) == rebalancer.whole_seconds(race, plan).finish_ms

  parts = outcome.split_text(", and ").list()
  gone_ms = parts.filter_map(part => part.strip_suffix(" can't be recovered")).map(ms_in)
  added_ms = parts.filter_map(part => part.strip_prefix("whole seconds add ")).map(ms_in)
  expect gone_ms.sum() == plan.shortfall_ms

  late_ms = max(ms_in(finish) - race.target_ms, 0)
  expect (outcome == "on target") == (late_ms == 0)
  expect gone_ms.sum() + added_ms.sum() == late_ms
  expect not gone_ms.has(0) and not added_ms.has(0)
}

type SpareMs = Int where -10_000 <= it <= 10_000

// A target that's close to the earliest finish gives all four outcomes.
test "in any race, only the shortfall can't be recovered, and the times told add up" (
  remaining: [Kilometre],
  hills: HillFigures?,
  cap: u32,
  elapsed_ms: u32,
  spare_ms: SpareMs,
) {
  rushed = Race { course: [Kilometre {}] + remaining, target_ms: 0, cap: Int(cap) + 1, hills }
  splits = [Split { km: 1, elapsed_ms: Int(elapsed_ms) + 1 }]
  earliest_finish_ms = rebalancer.rebalance(rushed, splits).finish_ms
  race = Race { ..rushed, target_ms: max(earliest_finish_ms + spare_ms, 0) }
  expect_a_true_finish(race, rebalancer.rebalance(race, splits))
}

test "the report says when the runner is ahead" {
  grants.Site.record("ann", km: 40, elapsed_ms: 11_900_000)
  text = report(marathon, rebalancer.fetch_plan(marathon, "ann"))
  expect text.starts_with("After km 40: 0:50.830 ahead\n")
}

test "a runner who is far ahead is given all of the spare time" {
  grants.Site.record("ann", km: 42, elapsed_ms: 11_000_000)
  text = report(marathon, rebalancer.fetch_plan(marathon, "ann"))
  expect text.ends_with("\n43   195 m    0 m  26:40\nFinish in 3:30:00.000: on target")
}

test "the report of a finished race has a heading and no rows" {
  grants.Site.record("ann", km: 43, elapsed_ms: 12_500_000)
  expect report(marathon, rebalancer.fetch_plan(marathon, "ann")) == """
    After km 43: 1:40.000 ahead
    km  length  climb  time
    Finish in 3:28:20.000: on target
    """
}

const sample_splits: [u8] = embed "service/runs/ann/splits"

// Serves demo/service, as README.md's file server does, unless a test sets other splits.
shared type SampleService { splits: Text = sample_splits.utf8_lossy() }

SampleService is Peers {
  fn respond(edit self, request: PeerRequest) -> FakeResponse {
    if request.route is not ["GET", "runs", "ann", "splits"] { return FakeResponse { status: 404 } }
    FakeResponse { body: @splits }
  }
}

with Peers = SampleService {}

fn with_sample_service(story: fn()) {
  settings: [Str] = ["COACH_URL={peer_address("coach")}"]
  scenarios.run(main, autostart: false, settings: settings, story)
}

test "the demo replans the sample run over HTTP" with scenarios {
  with_sample_service(() => {
    ran = run_command("ann")
    lines = ran.stdout.lines()
    expect ran.exit_code == 0 and lines.size == 25
    expect lines[0] == "After km 21: 2:52.453 behind"
    expect lines[24] == "Finish in 3:29:59.910: on target"
  })
}

test "the demo prints no plan for an unknown run" with scenarios {
  with_sample_service(() => {
    ran = run_command("bo")
    expect ran.exit_code == 1 and ran.stdout == "" and ran.stderr.contains("404")
  })
}

test "the demo prints no plan for a split that's past the finish" with scenarios {
  Peers.splits = `{"splits": [{"km": 44, "elapsed_ms": 12700000}]}`
  with_sample_service(() => {
    ran = run_command("ann")
    expect ran.exit_code == 1 and ran.stdout == ""
    expect ran.stderr.contains("the split for km 44 is past the end of the course")
  })
}

test "the demo gives up on a service that hangs" with scenarios {
  with_sample_service(() => {
    set_peer("coach", :stall)
    started = Clock.monotonic()
    ran = run_command("ann")
    expect ran.exit_code == 1 and ran.stdout == ""
    expect 10s <= Clock.monotonic() - started < 11s
  })
}

test "the demo asks for the service's address" with scenarios {
  scenarios.run(main, autostart: false, () => {
    ran = run_command("ann")
    expect ran.exit_code == 2 and ran.stderr.contains("set COACH_URL")
  })
}
