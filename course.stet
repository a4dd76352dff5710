// The units of a race, and what one kilometre of a course asks of a runner.

part proofs/course

pub type Millis = Int where it >= 0
pub type Seconds = Int where it >= 0

// Milliseconds for each 1,000 metres, so a smaller pace is a faster one.
pub type Pace = Int where it >= 1

// A kilometre may be short, as the last 195 metres of a marathon are.
pub type Length = Int where 1 <= it <= 1000

// The net gain in height, which is negative for a descent. A kilometre of road can't rise or fall
// by more than a kilometre.
pub type Climb = Int where -1000 <= it <= 1000

pub data Kilometre { length_m: Length = 1000, climb_m: Climb = 0 }

// Thousandths of a kilometre's time, for each 1% of grade.
pub type HillFigure = Int where 0 <= it <= 100

// How much longer a runner takes on a climb, and how much shorter on a descent, at the same effort.
pub data HillFigures { up: HillFigure, down: HillFigure }

pub const flat_effort = 10_000

// In ten-thousandths, which is exact for a grade in tenths of a percent.
pub type Effort = Int where 1000 <= it <= 40_000

// For effort, a grade counts as this many tenths of a percent at most.
const steepest_climb = 300
const steepest_descent = 90

// Whether running `km` in `time_ms` is no faster than `cap`.
pub spec fn is_within_cap(km: Kilometre, time_ms: Int, cap: Int) -> Bool {
  time_ms * 1000 >= cap * km.length_m
}

// Whether `time_ms` is within the cap, and with hill figures, within the cap times a climb's
// effort.
pub spec fn is_within_limit(km: Kilometre, time_ms: Int, cap: Int, hills: HillFigures?) -> Bool {
  if hills is some(figures) and km.climb_m > 0 {
    return time_ms * 1000 * 10_000 >= cap * km.length_m * stated_effort(km, figures)
  }

  is_within_cap(km, time_ms, cap)
}

// README.md's effort, in ten-thousandths. It doesn't use the code's figures, so that a slip there
// can't change the rule too.
pub spec fn stated_effort(km: Kilometre, hills: HillFigures) -> Int {
  tenths_of_a_percent = km.climb_m.abs() * 1000 / km.length_m
  if km.climb_m > 0 {
    10_000 + hills.up * min(tenths_of_a_percent, 300)
  } else {
    10_000 - hills.down * min(tenths_of_a_percent, 90)
  }
}

// Whether, of any two kilometres of equal length, the one with more climb has at least as long.
pub spec fn climbs_are_never_faster(kilometres: [Kilometre], times_ms: [Millis]) -> Bool {
  times_ms.size == kilometres.size and every i, a in kilometres {
    every j, b in kilometres {
      if a.length_m == b.length_m and a.climb_m > b.climb_m { times_ms[i] >= times_ms[j] }
    }
  }
}

// Whether, of any two kilometres of equal length and climb, the earlier has the same time as the
// later, or a millisecond more.
pub spec fn ties_go_to_the_earlier(kilometres: [Kilometre], times_ms: [Millis]) -> Bool {
  times_ms.size == kilometres.size and every j in 0..kilometres.size {
    every i in 0..j {
      if kilometres[i] == kilometres[j] { 0 <= times_ms[i] - times_ms[j] <= 1 }
    }
  }
}

// The fewest whole milliseconds in which the cap allows this kilometre to be run.
pub fn Kilometre.fastest_ms(self, cap: Pace) -> Millis {
  claim is_within_cap(self, result, cap) and not is_within_cap(self, result - 1, cap)

  Int((i128(cap) * @length_m + 999) / 1000)
}

// The fewest whole milliseconds in which this kilometre may be planned. A climb's can pass an Int.
pub fn Kilometre.limit_ms(self, cap: Pace, hills: HillFigures?) -> i128 {
  claim is_within_limit(self, result, cap, hills)
  claim not is_within_limit(self, result - 1, cap, hills)
  claim @fastest_ms(cap) <= result <= 4 * cap

  figures = hills else return @fastest_ms(cap)
  if @climb_m <= 0 { return @fastest_ms(cap) }

  divisor = 1000 * flat_effort
  (i128(cap) * @length_m * @effort(figures) + divisor - 1) / divisor
}

// How long this kilometre takes, compared with a flat one of the same length.
internal fn Kilometre.effort(self, hills: HillFigures) -> Effort {
  claim result == stated_effort(self, hills)

  // A descent's grade is cut just as a climb's is.
  prove @grade() == @climb_m.sign() * (@climb_m.abs() * 1000 / @length_m)

  grade = @grade().clamp(-steepest_descent, steepest_climb)
  flat_effort + grade * if grade > 0 { hills.up } else { hills.down }
}

// In tenths of a percent, cut toward the flat.
internal fn Kilometre.grade(self) -> Int { @climb_m * 1000 / @length_m }

pub fn distance_m(kilometres: [Kilometre]) -> Int { kilometres.sum(km => km.length_m) }
