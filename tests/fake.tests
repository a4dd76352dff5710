// Uses the fake coaching service as an importer's tests would.

import error
import grants
import rebalancer { Kilometre, Race, fetch_plan }
import tasks

with rebalancer

const race = Race { course: List.filled(3, Kilometre {}), target_ms: 900_000, cap: 280_000 }

test "the plan follows the splits as they're recorded" {
  expect fetch_plan(race, "ann") fails error.Error { cause: :missing, .. }

  grants.Site.start("ann")
  expect fetch_plan(race, "ann").times_ms == [300_000, 300_000, 300_000]

  grants.Site.record("ann", km: 1, elapsed_ms: 320_000)
  expect fetch_plan(race, "ann").times_ms == [290_000, 290_000]

  grants.Site.record("ann", km: 2, elapsed_ms: 625_000)
  expect fetch_plan(race, "ann").shortfall_ms == 5000
}

test "there's no plan while the service is down" {
  grants.Site.start("ann")
  grants.Site.is_down = true
  expect fetch_plan(race, "ann") fails error.Error { code: "503", .. }

  grants.Site.is_down = false
  expect fetch_plan(race, "ann") succeeds
}

test "a run's id may need escaping" {
  run_id = each("Zoë 42", "berlin/2027?bib=7", "100%")
  grants.Site.record(run_id, km: 1, elapsed_ms: 320_000)
  expect fetch_plan(race, run_id).lost_ms == 20_000
}

test "whatever fails, runners who are followed at once each get their own plan or a failure" {
  for i in 0..3 {
    grants.Site.record("bib{i}", km: 1, elapsed_ms: 300_000 + i * 2000)
  }

  simulate(() => {
    _ = tasks.map_index(3, i => {
      plan = fetch_plan(race, "bib{i}") catch error.Error(_) { return }
      expect plan.times_ms == [300_000 - i * 1000, 300_000 - i * 1000]
    })
  })
}
