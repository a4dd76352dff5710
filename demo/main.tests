with rebalancer

test "the report has a row for each kilometre that's left" {
  grants.Site.record("ann", km: 40, elapsed_ms: 11_950_000)
  expect report(marathon, rebalancer.fetch_plan(marathon, "ann")) == """
    After km 40: 0:05.457 behind
    km  length  climb      time
    41  1000 m   -4 m  4:56.075
    42  1000 m    0 m  4:56.172
    43   195 m    0 m  0:57.753
    Finish in 3:30:00.000: on target
    """
}

test "the report says what can't be recovered" {
  grants.Site.record("ann", km: 42, elapsed_ms: 12_610_000)
  text = report(marathon, rebalancer.fetch_plan(marathon, "ann"))
  expect text.ends_with("Finish in 3:31:06.160: 1:06.160 can't be recovered")
}
