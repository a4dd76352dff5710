// What the package makes of splits that are wrong or odd, as an importer would see it.

import grants
import rebalancer { SplitError, Split, fetch_plan, fetch_splits, rebalance }
import ./helpers { flat_marathon }

test "one wrong early split stops every later plan, until the caller leaves it out"
    with rebalancer {
  grants.Site.record("ann", km: 5, elapsed_ms: 15_000_000)
  grants.Site.record("ann", km: 39, elapsed_ms: 11_650_000)
  expect fetch_plan(flat_marathon, "ann") fails SplitError.contradiction(_, _)

  grants.Site.record("ann", km: 40, elapsed_ms: 11_950_000)
  expect fetch_plan(flat_marathon, "ann") fails SplitError.contradiction(
    Split { km: 5, .. },
    Split { km: 40, .. },
  )

  trusted = fetch_splits("ann").filter(split => split.km != 5)
  plan = rebalance(flat_marathon, trusted)
  expect plan.times_ms == [296_128, 296_128, 57_744] and plan.finish_ms == flat_marathon.target_ms
}
