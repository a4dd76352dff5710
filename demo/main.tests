import server/scenarios { FakeResponse, PeerRequest, Peers, peer_address, run_command, set_peer }

with rebalancer

test "the report has a row for each kilometre that's left" {
  grants.Site.record("ann", km: 40, elapsed_ms: 11_950_000)
  expect report(marathon, rebalancer.fetch_plan(marathon, "ann")) == """
    After km 40: 0:00.830 ahead
    km  length  climb  time
    41  1000 m   -4 m  4:55
    42  1000 m    0 m  4:57
    43   195 m    0 m  0:58
    Finish in 3:30:00.000: on target
    """
}

fn last_line(text: Str) -> Str {
  text.cut_last('\n').1 else panic("a report has several lines")
}

fn finish_after(km: Size, elapsed_ms: Millis) -> Text {
  grants.Site.record("ann", km, elapsed_ms)
  last_line(report(marathon, rebalancer.fetch_plan(marathon, "ann")))
}

test "a runner who can still make the target isn't told that time can't be recovered" {
  expect finish_after(21, 6_540_000) == "Finish in 3:30:02.000: whole seconds add 0:02.000"
}

test "the report gives the shortfall, and then what whole seconds add" {
  expect finish_after(21, 7_000_000)
    == "Finish in 3:37:34.000: 7:29.680 can't be recovered, and whole seconds add 0:04.320"
  expect finish_after(42, 12_610_000)
    == "Finish in 3:31:05.000: 1:04.600 can't be recovered, and whole seconds add 0:00.400"
}

test "the report isn't on target if only the plan's milliseconds would be" {
  grants.Site.record("ann", km: 42, elapsed_ms: 12_545_300)
  plan = rebalancer.fetch_plan(marathon, "ann")
  expect plan.times_ms == [54_700] and plan.shortfall_ms == 0

  text = report(marathon, plan)
  expect text.ends_with("0:55\nFinish in 3:30:00.300: whole seconds add 0:00.300")
}

test "whole seconds add nothing to a race that's over" {
  expect finish_after(43, 12_660_000) == "Finish in 3:31:00.000: 1:00.000 can't be recovered"
}

test "the report says when the runner is ahead" {
  grants.Site.record("ann", km: 40, elapsed_ms: 11_900_000)
  text = report(marathon, rebalancer.fetch_plan(marathon, "ann"))
  expect text.starts_with("After km 40: 0:50.830 ahead\n")
}

const sample_splits: [u8] = embed "service/runs/ann/splits"

// Serves demo/service, as README.md's file server does.
shared type SampleService {}

SampleService is Peers {
  fn respond(edit self, request: PeerRequest) -> FakeResponse {
    if request.route is not ["GET", "runs", "ann", "splits"] { return FakeResponse { status: 404 } }
    FakeResponse { body: sample_splits.utf8_lossy() }
  }
}

with Peers = SampleService {}

fn with_sample_service(story: fn()) {
  settings: [Str] = ["COACH_URL={peer_address("coach")}"]
  scenarios.run(main, autostart: false, settings: settings, story)
}

test "the demo replans the sample run over HTTP" with scenarios {
  with_sample_service(() => {
    ran = run_command("ann")
    lines = ran.stdout.lines()
    expect ran.exit_code == 0 and lines.size == 25
    expect lines[0] == "After km 21: 2:52.453 behind"
    expect lines[24] == "Finish in 3:29:59.910: on target"
  })
}

test "the demo prints no plan for an unknown run" with scenarios {
  with_sample_service(() => {
    ran = run_command("bo")
    expect ran.exit_code == 1 and ran.stdout == "" and ran.stderr.contains("404")
  })
}

test "the demo gives up on a service that hangs" with scenarios {
  with_sample_service(() => {
    set_peer("coach", :stall)
    started = Clock.monotonic()
    ran = run_command("ann")
    expect ran.exit_code == 1 and ran.stdout == ""
    expect 10s <= Clock.monotonic() - started < 11s
  })
}

test "the demo asks for the service's address" with scenarios {
  scenarios.run(main, autostart: false, () => {
    ran = run_command("ann")
    expect ran.exit_code == 2 and ran.stderr.contains("set COACH_URL")
  })
}
