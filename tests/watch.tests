// Gets plans in whole seconds, as an importer would.

import grants
import rebalancer {
  FinishTooLate, HillFigures, Kilometre, Millis, Plan, Race, Split, fetch_plan, rebalance,
  whole_seconds,
}
import sim
import tasks
import ./helpers { flat_marathon, gentle, hilly, plan_at, race_over }

fn after(km: Size, elapsed_ms: Millis) -> List<Split> { [Split { km, elapsed_ms }] }

fn expect_watch(race: Race, splits: [Split], times_ms: [Int], times_s: [Int], finish_ms: Int) {
  plan = rebalance(race, splits)
  expect plan.times_ms.map(time => Int(time)) == times_ms

  watch = whole_seconds(race, plan)
  expect watch.times_s.map(time => Int(time)) == times_s
  expect watch.finish_ms == finish_ms
}

test "the time with the most odd milliseconds is rounded up" {
  expect_watch(hilly, after(1, 316_000), [357_333, 294_667, 262_000], [357, 295, 262], 1_230_000)
}

test "the total's odd milliseconds are dropped" {
  expect_watch(hilly, after(1, 316_400), [357_267, 294_533, 261_800], [357, 294, 262], 1_229_400)
}

test "a plan without hill figures is rounded too" {
  by_pace = Race { ..hilly, hills: none }
  expect_watch(by_pace, after(2, 661_000), [289_100, 279_900], [289, 280], 1_230_000)
}

test "whole times stay as they are, with the target out of reach" {
  expect_watch(hilly, after(1, 420_000), [312_000, 260_000, 260_000], [312, 260, 260], 1_252_000)
}

test "a finished race has no times, and its real finish" {
  expect_watch(hilly, after(4, 1_228_700), [], [], 1_228_700)
}

test "an odd second goes to the earliest of equal kilometres" {
  flat = race_over([0, 0, 0], 901_000)
  expect_watch(flat, [], [300_334, 300_333, 300_333], [301, 300, 300], 901_000)
}

test "the error doesn't build up over a flat marathon" {
  watch = whole_seconds(flat_marathon, rebalance(flat_marathon, []))
  expect watch.times_s.map(time => Int(time)) == List.filled(26, 299) + List.filled(16, 298) + [58]
  expect watch.finish_ms == 12_600_000
}

test "a fetched plan is rounded with no further request" with rebalancer {
  grants.Site.record("ann", km: 1, elapsed_ms: 316_000)
  plan = fetch_plan(hilly, "ann")
  grants.Site.is_down = true
  expect whole_seconds(hilly, plan).times_s == [357, 295, 262]
}

test "a time that would beat the cap is rounded up, ahead of one with more odd milliseconds" {
  race = race_over([0, 0, -50], 930_000, cap: 280_100)
  expect_watch(race, after(1, 360_000), [289_900, 280_100], [289, 281], 930_000)
}

test "a time that would beat a climb's limit is rounded up, though it's within the cap" {
  race = Race { ..hilly, hills: HillFigures { up: 41, down: 20 }, cap: 261_000 }
  expect_watch(race, after(1, 420_000), [314_505, 261_000, 261_000], [315, 261, 261], 1_257_000)
}

test "a time may be rounded down to exactly the cap" {
  expect_watch(race_over([0, 0], 521_000), [], [260_500, 260_500], [261, 260], 521_000)
}

test "the finish shows it when the cap makes a watch miss a target that its plan meets" {
  race = race_over([0, 0, 0], 781_500, cap: 260_001)
  expect rebalance(race, []).shortfall_ms == 0
  expect_watch(race, [], [260_500, 260_500, 260_500], [261, 261, 261], 783_000)
}

test "a stretch that takes less than a second is never given no time" {
  course = [Kilometre {}, Kilometre { length_m: 1 }]
  race = Race { course, target_ms: 300_300, cap: 260_000 }
  expect_watch(race, [], [300_000, 300], [300, 1], 301_000)
}

test "of equal times, the one with more climb gets the odd second" {
  expect_watch(race_over([0, 1], 601_000), [], [300_500, 300_500], [300, 301], 601_000)
  expect_watch(race_over([0, -1], 601_000), [], [300_500, 300_500], [301, 300], 601_000)
}

test "one more odd millisecond outweighs the steepest climb" {
  race = race_over([1000, -1000], 591_000)
  plan = Plan { ..rebalance(race, []), times_ms: [300_500, 290_501] }
  expect whole_seconds(race, plan).times_s == [300, 291]
}

test "a watch's finish is given up to the largest Int, and refused past it" {
  most = Int.max_value()
  race = race_over([0, 0], 0, cap: 260_001)
  expect_watch(race, after(1, most - 261_000), [260_001], [261], most)

  plan = rebalance(race, after(1, most - 260_999))
  expect whole_seconds(race, plan) fails FinishTooLate {}
  expect_watch(race_over([0], most), [], [most], [most / 1000], most / 1000 * 1000)
}

test "a watch goes by the limits of the race that it's given" {
  slower = Race { ..gentle, cap: 280_500 }
  expect_watch(slower, after(1, 400_000), [280_500, 280_500, 280_500], [281, 281, 281], 1_243_000)

  watch = whole_seconds(gentle, plan_at(slower, 1, 400_000))
  expect watch.times_s == [281, 280, 280] and watch.finish_ms == 1_241_000
}

test "a plan for another course, or for a faster cap, is a caller's mistake" {
  sim.allow_panics(1)
  plan = rebalance(hilly, [])
  other = each(race_over([0, 0, 0], 900_000), Race { ..hilly, cap: 270_001 })
  expect tasks.isolated(() => whole_seconds(other, plan)) fails tasks.StopReport { .. }
}
