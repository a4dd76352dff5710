// The units of a race, and what one kilometre of a course asks of a runner.

part proofs/course

import ./rules/course as course_rules { is_within_cap, is_within_limit, stated_effort }

pub type Millis = Int where it >= 0
pub type Seconds = Int where it >= 0

// Milliseconds for each 1,000 metres, so a smaller pace is a faster one.
pub type Pace = Int where it >= 1

// A kilometre may be short, as the last 195 metres of a marathon are.
pub type Length = Int where 1 <= it <= 1000

// The net gain in height, which is negative for a descent. A kilometre of road can't rise or fall
// by more than a kilometre.
pub type Climb = Int where -1000 <= it <= 1000

pub data Kilometre { length_m: Length = 1000, climb_m: Climb = 0 }

// Thousandths of a kilometre's time, for each 1% of grade.
pub type HillFigure = Int where 0 <= it <= 100

// How much longer a runner takes on a climb, and how much shorter on a descent, at the same effort.
pub data HillFigures { up: HillFigure, down: HillFigure }

pub const flat_effort = 10_000

// In ten-thousandths, which is exact for a grade in tenths of a percent. Its ends are the steepest
// descent and the steepest climb, at figures of 100.
pub type Effort = Int where 1000 <= it <= 40_000

// For effort, a grade counts as this many tenths of a percent at most.
const steepest_climb = 300
const steepest_descent = 90

// The fewest whole milliseconds in which the cap allows this kilometre to be run.
pub fn Kilometre.fastest_ms(self, cap: Pace) -> Millis {
  claim is_within_cap(self, result, cap) and not is_within_cap(self, result - 1, cap)

  Int((i128(cap) * @length_m + 999) / 1000)
}

// The fewest whole milliseconds in which this kilometre may be planned. A climb's can pass an Int.
pub fn Kilometre.limit_ms(self, cap: Pace, hills: HillFigures?) -> i128 {
  claim is_within_limit(self, result, cap, hills)
  claim not is_within_limit(self, result - 1, cap, hills)
  claim @fastest_ms(cap) <= result <= 4 * cap

  figures = hills else return @fastest_ms(cap)
  if @climb_m <= 0 { return @fastest_ms(cap) }

  divisor = 1000 * flat_effort
  (i128(cap) * @length_m * @effort(figures) + divisor - 1) / divisor
}

// How long this kilometre takes, compared with a flat one of the same length.
internal fn Kilometre.effort(self, hills: HillFigures) -> Effort {
  claim result == stated_effort(self, hills)

  // A descent's grade is cut just as a climb's is.
  prove @grade() == @climb_m.sign() * (@climb_m.abs() * 1000 / @length_m)

  grade = @grade().clamp(-steepest_descent, steepest_climb)
  flat_effort + grade * if grade > 0 { hills.up } else { hills.down }
}

// In tenths of a percent, cut toward the flat.
internal fn Kilometre.grade(self) -> Int { @climb_m * 1000 / @length_m }

pub fn distance_m(kilometres: [Kilometre]) -> Int { kilometres.sum(km => km.length_m) }
