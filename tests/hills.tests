// Plans races that carry hill figures, as an importer would.

import grants
import rebalancer {
  FinishTooLate, HillFigure, HillFigures, Kilometre, Plan, Race, Split, fetch_plan, rebalance,
  whole_seconds,
}
import ./helpers { hilly, plan_at }

fn expect_plan(plan: Plan, lost_ms: Int, times_ms: [Int], shortfall_ms: Int = 0) {
  expect plan.lost_ms == lost_ms
  expect plan.times_ms.map(time => Int(time)) == times_ms
  expect plan.shortfall_ms == shortfall_ms
}

test "before any split, the target is shared by effort" {
  expect_plan(rebalance(hilly, []), lost_ms: 0, times_ms: [300_000, 360_000, 300_000, 270_000])
}

test "a runner who keeps an even effort isn't behind at the hilltop" {
  expect_plan(plan_at(hilly, 2, 660_000), lost_ms: 0, times_ms: [300_000, 270_000])

  by_pace = Race { ..hilly, hills: none }
  expect_plan(plan_at(by_pace, 2, 660_000), lost_ms: 45_000, times_ms: [289_500, 280_500])
}

test "the difference from the first plan is shared by grade, behind or ahead" {
  expect_plan(plan_at(hilly, 1, 315_000), lost_ms: 15_000, times_ms: [357_500, 295_000, 262_500])
  expect_plan(plan_at(hilly, 1, 270_000), lost_ms: -30_000, times_ms: [375_000, 310_000, 275_000])
}

test "once the descent reaches the cap, the others make up the rest" {
  expect_plan(plan_at(hilly, 1, 340_000), lost_ms: 40_000, times_ms: [350_000, 280_000, 260_000])
}

test "with the target out of reach, a climb is planned at its limit and not at the cap" {
  expect plan_at(hilly, 1, 420_000) == Plan {
    km_done: 1,
    elapsed_ms: 420_000,
    lost_ms: 120_000,
    times_ms: [312_000, 260_000, 260_000],
    finish_ms: 1_252_000,
    shortfall_ms: 22_000,
  }
}

test "a descent that the first plan holds at the cap makes up nothing" {
  held = Race { ..hilly, cap: 286_000 }
  expect_plan(rebalance(held, []), lost_ms: 0, times_ms: [295_000, 354_000, 295_000, 286_000])
  expect_plan(plan_at(held, 1, 304_000), lost_ms: 9000, times_ms: [351_000, 289_000, 286_000])
}

test "a runner can be ahead of a first plan that misses the target, and still fall short" {
  slow = Race { ..hilly, cap: 300_000 }
  expect_plan(rebalance(slow, []), 0, [300_000, 360_000, 300_000, 300_000], shortfall_ms: 30_000)
  expect_plan(plan_at(slow, 1, 290_000), -10_000, [360_000, 300_000, 300_000], shortfall_ms: 20_000)
}

test "steep and short kilometres get their share of the first plan" {
  course = [
    Kilometre { climb_m: 400 },
    Kilometre { climb_m: -120 },
    Kilometre { length_m: 500, climb_m: 25 },
  ]
  steep = Race { ..hilly, course, target_ms: 1_086_000, cap: 240_000 }
  expect_plan(rebalance(steep, []), lost_ms: 0, times_ms: [660_000, 246_000, 180_000])
}

test "a short climb in mid-course counts in the first plan, the lost time and the watch" {
  course = [
    Kilometre {},
    Kilometre { length_m: 500, climb_m: 25 },
    Kilometre { climb_m: -50 },
    Kilometre {},
  ]
  race = Race { ..hilly, course, target_ms: 1_050_000 }
  expect_plan(rebalance(race, []), lost_ms: 0, times_ms: [300_000, 180_000, 270_000, 300_000])

  plan = plan_at(race, 2, 491_000)
  expect_plan(plan, lost_ms: 11_000, times_ms: [263_400, 295_600])

  watch = whole_seconds(race, plan)
  expect watch.times_s == [263, 296] and watch.finish_ms == 1_050_000
}

test "fetched splits are planned by effort too" with rebalancer {
  grants.Site.record("ann", km: 1, elapsed_ms: 315_000)
  expect_plan(fetch_plan(hilly, "ann"), lost_ms: 15_000, times_ms: [357_500, 295_000, 262_500])
}

test "figures of 0 and 0 still measure from the first plan" {
  flat = Race { course: List.filled(3, Kilometre {}), target_ms: 900_002, cap: 1 }
  expect plan_at(flat, 1, 300_001).lost_ms == 1
  expect plan_at(Race { ..flat, hills: HillFigures { up: 0, down: 0 } }, 1, 300_001).lost_ms == 0
}

test "a late start counts as lost" {
  expect_plan(plan_at(hilly, 0, 8000), 8000, [298_000, 359_000, 298_000, 267_000])
}

test "a finished race has an empty plan, and is measured against the whole first plan" {
  expect_plan(plan_at(hilly, 4, 1_229_993), lost_ms: -7, times_ms: [])

  slow = Race { ..hilly, cap: 300_000 }
  expect_plan(plan_at(slow, 4, 1_250_000), lost_ms: -10_000, times_ms: [], shortfall_ms: 20_000)
}

test "a first plan that's too long to represent fails every plan, unless the splits are refused" {
  course = [Kilometre { climb_m: 300 }, Kilometre {}]
  endless = Race { course, target_ms: 0, cap: 1 << 61, hills: HillFigures { up: 100, down: 0 } }
  expect rebalance(endless, []) fails FinishTooLate {}
  expect plan_at(endless, each(1, 2), 1000) fails FinishTooLate {}
  expect plan_at(endless, 3, 1000) fails :past_finish(_)
  expect plan_at(endless, 1, 0) fails :contradiction(_, _)
  expect plan_at(Race { ..endless, hills: none }, 1, 1000) succeeds
}

test "a finish is planned up to the largest Int, by the climb's limit" {
  most = Int.max_value()
  expect plan_at(hilly, 1, most - 832_000).finish_ms == most
  expect plan_at(hilly, 1, most - 831_999) fails FinishTooLate {}
}

test "a hill figure from outside can be checked" {
  expect HillFigure.of(each(0, 100)) is not none
  expect HillFigure.of(each(-1, 101)) is none
}
