// Uses the fake coaching service as an importer's tests would.

import error
import grants
import rebalancer { Kilometre, Race, Split, fetch_plan, fetch_splits }
import tasks
import web

with rebalancer

const race = Race { course: List.filled(3, Kilometre {}), target_ms: 900_000, cap: 280_000 }

test "the plan follows the splits as they're recorded" {
  expect fetch_plan(race, "ann") fails error.Error { cause: :missing, .. }

  grants.Site.start("ann")
  expect fetch_plan(race, "ann").times_ms == [300_000, 300_000, 300_000]

  grants.Site.record("ann", km: 1, elapsed_ms: 320_000)
  expect fetch_plan(race, "ann").times_ms == [290_000, 290_000]

  grants.Site.record("ann", km: 2, elapsed_ms: 625_000)
  expect fetch_plan(race, "ann").shortfall_ms == 5000
}

test "starting a run again keeps its splits, and starting another leaves it alone" {
  grants.Site.record("ann", km: 1, elapsed_ms: 320_000)
  grants.Site.start(each("ann", "bo"))
  expect fetch_splits("ann") == [Split { km: 1, elapsed_ms: 320_000 }]
}

type Runner = ann | bo
type Step = start(Runner) | record(Runner, Split) | set_down(Bool)

test "the fake gives back just what was recorded for each run, in order" (steps: List<Step>) {
  var started = Set<Runner>(), log = List<(Runner, Split)>(), is_down = false
  for step in steps {
    match step {
      :start(runner) => {
        grants.Site.start(runner.name)
        started.add(runner)
      }
      :record(runner, split) => {
        grants.Site.record(runner.name, split.km, split.elapsed_ms)
        started.add(runner)
        log.push((runner, split))
      }
      :set_down(down) => {
        grants.Site.is_down = down
        is_down = down
      }
    }

    for runner in Runner.all {
      if is_down {
        expect fetch_splits(runner.name) fails error.Error { code: "503", .. }
      } else if started.has(runner) {
        expect fetch_splits(runner.name) == log.filter(row => row.0 == runner).map(row => row.1)
      } else {
        expect fetch_splits(runner.name) fails error.Error { cause: :missing, .. }
      }
    }
  }
}

test "a GET for another service isn't granted, whether or not the fake is down" {
  grants.Site.start("ann")
  grants.Site.is_down = each(false, true)
  other = grants.site(each("weather", "coaching2", "Coaching"))
  expect other.send("/runs/ann/splits", web.Request {}) is :not_sent(:not_granted)
}

test "no method but GET is granted, whether or not the fake is down" {
  grants.Site.start("ann")
  grants.Site.is_down = each(false, true)
  request = web.Request { method: each("POST", "PUT", "PATCH", "DELETE", "HEAD", "OPTIONS") }
  expect grants.site("coaching").send("/runs/ann/splits", request) is :not_sent(:not_granted)
}

test "only a run's splits are served" {
  grants.Site.start("ann")
  coaching = grants.site("coaching")
  expect coaching.get("/runs/ann/splits") succeeds
  expect coaching.get(
    each(
      "/",
      "/runs/ann",
      "/runs/ann/laps",
      "/races/ann/splits",
      "/runs/ann/splits/1",
      "/v2/runs/ann/splits",
    )
  ) fails error.Error { cause: :missing, .. }
}

test "there's no plan while the service is down" {
  grants.Site.start("ann")
  grants.Site.is_down = true
  expect fetch_plan(race, "ann") fails error.Error { code: "503", .. }

  grants.Site.is_down = false
  expect fetch_plan(race, "ann") succeeds
}

test "a run's id may need escaping" {
  run_id = each("Zoë 42", "berlin/2027?bib=7", "100%")
  grants.Site.record(run_id, km: 1, elapsed_ms: 320_000)
  expect fetch_plan(race, run_id).lost_ms == 20_000
}

test "a run whose id can't be sent isn't served" {
  run_id = each("%2e%2e", "..;a", "..\\x")
  grants.Site.record(run_id, km: 1, elapsed_ms: 320_000)
  expect fetch_plan(race, run_id) fails error.Error { .. }
}

test "an id that can't be sent is refused as a bad request, and not as an unknown run" {
  expect fetch_plan(race, each("", ".", "..")) fails error.Error { status: 400, .. }
}

test "whatever fails, runners who are followed at once each get their own plan or a failure" {
  for i in 0..3 {
    grants.Site.record("bib{i}", km: 1, elapsed_ms: 300_000 + i * 2000)
  }

  simulate(() => {
    _ = tasks.map_index(3, i => {
      plan = fetch_plan(race, "bib{i}") catch error.Error(_) { return }
      expect plan.times_ms == [300_000 - i * 1000, 300_000 - i * 1000]
    })
  })
}

test "runners who record and fetch at once each see all of their own splits, and no others" {
  simulate(only: [], () => {
    _ = tasks.map_index(3, i => {
      for km in 1..=2 {
        grants.Site.start("bib{i}")
        grants.Site.record("bib{i}", km, elapsed_ms: km * 300_000 + i)
        expect fetch_splits("bib{i}").size == km
        expect fetch_plan(race, "bib{i}").lost_ms == i
      }
    })
  })
}
