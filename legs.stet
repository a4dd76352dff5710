// Fits the times of some kilometres to a budget of milliseconds.
//
// One number, the level, moves all of the times at once: down to make up time, or up to use spare
// time. Each kilometre's leg says where its time starts, how far a level moves it, and where it
// stops. A search finds the last level that fits the budget, and the few milliseconds that remain
// go to the kilometres that the next level would slow down.

part proofs/legs

must not panic

import ./course { Millis }
import ./top_up { top_up }

// A tick is so short that thousands of levels change no kilometre's time by a millisecond.
pub const ticks_per_ms = 100_000_000_000

// The longest start is 1,000 m at the slowest even pace, `FinePace` in even_pace.stet.
pub type Ticks = i128 where 0 <= it <= 1 << 110

// How many ticks one level is worth. A step by effort is a `Length` times an `Effort`, so it runs
// from 1 * 1000 to 1000 * 40_000. A step by grade stays within that, from 1000 to 19_000_000.
pub type Step = Int where 1000 <= it <= 40_000_000

// Even at the smallest step, this many levels outweigh any start, so they reach every plan.
pub const level_limit: i128 = 1 << 101

pub type Level = i128 where -level_limit <= it <= level_limit

// A lead is a `Climb`, or in `FirstPlan.leg` twice that, less one if the kilometre was topped up.
// So the furthest from zero is that of a descent of 1,000 m.
pub const largest_lead = 2 * 1000 + 1

pub type Lead = Int where -largest_lead <= it <= largest_lead

pub data Leg {
  start: Ticks,
  step_down: Step,
  step_up: Step,
  lead: Lead,  // It's added to the level, and only decides who gets an odd millisecond.
  limit_ms: i128,
} where limit_ms >= 1

pub fn Leg.time_at(self, level: Level) -> i128 {
  claim result >= @limit_ms

  max(@ticks_at(level) / ticks_per_ms, @limit_ms)
}

pub fn Leg.ticks_at(self, level: Level) -> i128 {
  steps = level + @lead
  @start + steps * if steps < 0 { @step_down } else { @step_up }
}

pub data Fit { level: Level, times_ms: List<Millis> } where level < level_limit

// Finds a time for each leg. The budget has to be enough to run them all at their limits.
pub fn fit(budget_ms: Millis, legs: [Leg]) -> Fit {
  proved require budget_ms >= legs.sum(leg => leg.limit_ms)
  claim result.times_ms.size == legs.size
  claim legs.is_empty() or result.times_ms.sum() == budget_ms
  claim every i, leg in legs { is_rounded_at(result.level, leg, result.times_ms[i]) }
  claim every j in 0..legs.size {
    every i in 0..j {
      if legs[i] == legs[j] { 0 <= result.times_ms[i] - result.times_ms[j] <= 1 }
    }
  }

  if legs.is_empty() { return Fit { level: 0, times_ms: [] } }

  level = last_level_within(budget_ms, legs)
  var times = legs.map(leg => leg.time_at(level))
  most = legs.map(leg => leg.time_at(level + 1))

  // One level adds a millisecond at most, so that's all that a top-up puts between equal legs.
  prove every leg in legs { leg.time_at(level + 1) <= leg.time_at(level) + 1 }

  top_up(edit times, most, budget_ms)
  Fit { level, times_ms: times.map(time => Millis(time)) }
}

// Whether this is the leg's time at the level, or at the next one.
pub spec fn is_rounded_at(level: Level, leg: Leg, time_ms: Int) -> Bool {
  level < level_limit and leg.time_at(level) <= time_ms <= leg.time_at(level + 1)
}

// The highest level at which the legs fit the budget.
fn last_level_within(budget_ms: Millis, legs: [Leg]) -> Level {
  proved require not legs.is_empty()
  proved require budget_ms >= legs.sum(leg => leg.limit_ms)
  claim result < level_limit
  claim total_at(result, legs) <= budget_ms <= total_at(result + 1, legs)

  var low: Level = -level_limit, high: Level = level_limit
  while high - low > 1 {
    // The budget stays between the two levels' totals.
    invariant total_at(low, legs) <= budget_ms <= total_at(high, legs)
    decreases high - low

    middle = low + (high - low) / 2
    if fits(middle, budget_ms, legs) { low = middle } else { high = middle }
  }

  low
}

// This counts down, since the total at a high level could overflow.
fn fits(level: Level, budget_ms: Millis, legs: [Leg]) -> Bool {
  claim result == (total_at(level, legs) <= budget_ms)

  var spare = budget_ms
  for leg in legs {
    time = leg.time_at(level)
    if time > spare { return false }
    spare -= Int(time)
  }

  true
}

spec fn total_at(level: Level, legs: [Leg]) -> Int { legs.sum(leg => leg.time_at(level)) }
