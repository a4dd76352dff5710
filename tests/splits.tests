// What the package makes of splits that are wrong or odd, as an importer would see it.

import grants
import rebalancer { SplitError, Split, fetch_plan, fetch_splits, rebalance }
import ./helpers { flat_marathon, gentle, plan_at }

fn at(km: Size, elapsed_ms: Int) -> Split { Split { km, elapsed_ms } }

test "two times for a kilometre are a contradiction, until the next is recorded" {
  doubled = [at(1, 330_000), at(1, 331_000)]
  expect rebalance(gentle, doubled) fails :contradiction(_, _)

  plan = rebalance(gentle, doubled + [at(2, 622_000)])
  expect plan.times_ms == [290_000, 288_000] and plan.lost_ms == 22_000
}

test "a wrong early split is a contradiction, until the runner's time passes it" {
  earlier = [at(1, 930_000), at(2, 620_000)]
  expect rebalance(gentle, earlier + [at(3, 930_000)]) fails :contradiction(
    Split { km: 1, .. },
    Split { km: 3, .. },
  )

  plan = rebalance(gentle, earlier + [at(3, 930_001)])
  expect plan.times_ms == [280_000] and plan.shortfall_ms == 10_001
}

test "a split is believed however fast it is" {
  plan = plan_at(gentle, 1, 3000)
  expect plan.lost_ms == -297_000 and plan.times_ms == [418_800, 399_000, 379_200]
}

test "one wrong early split stops every later plan, until the caller leaves it out"
    with rebalancer {
  grants.Site.record("ann", km: 5, elapsed_ms: 15_000_000)
  grants.Site.record("ann", km: 39, elapsed_ms: 11_650_000)
  expect fetch_plan(flat_marathon, "ann") fails SplitError.contradiction(_, _)

  grants.Site.record("ann", km: 40, elapsed_ms: 11_950_000)
  expect fetch_plan(flat_marathon, "ann") fails SplitError.contradiction(
    Split { km: 5, .. },
    Split { km: 40, .. },
  )

  trusted = fetch_splits("ann").filter(split => split.km != 5)
  plan = rebalance(flat_marathon, trusted)
  expect plan.times_ms == [296_128, 296_128, 57_744] and plan.finish_ms == flat_marathon.target_ms
}
