// The units of a race, and what one kilometre of a course asks of a runner.

pub type Millis = Int where it >= 0

// Milliseconds for each 1,000 metres, so a smaller pace is a faster one.
pub type Pace = Int where it >= 1

// A kilometre may be short, as the last 195 metres of a marathon are.
pub type Length = Int where 1 <= it <= 1000

// The net gain in height, which is negative for a descent. A kilometre of road can't rise or fall
// by more than a kilometre.
pub type Climb = Int where -1000 <= it <= 1000

pub data Kilometre { length_m: Length = 1000, climb_m: Climb = 0 }

// Whether running `km` in `time_ms` is no faster than `cap`.
pub spec fn is_within_cap(km: Kilometre, time_ms: Int, cap: Int) -> Bool {
  time_ms * 1000 >= cap * km.length_m
}

// Whether, of any two kilometres of equal length, the one with more climb has at least as long.
pub spec fn climbs_are_never_faster(kilometres: [Kilometre], times_ms: [Millis]) -> Bool {
  times_ms.size == kilometres.size and every i, a in kilometres {
    every j, b in kilometres {
      if a.length_m == b.length_m and a.climb_m > b.climb_m { times_ms[i] >= times_ms[j] }
    }
  }
}

// Whether, of any two kilometres of equal length and climb, the earlier has the same time as the
// later, or a millisecond more.
pub spec fn ties_go_to_the_earlier(kilometres: [Kilometre], times_ms: [Millis]) -> Bool {
  times_ms.size == kilometres.size and every j in 0..kilometres.size {
    every i in 0..j {
      if kilometres[i] == kilometres[j] { 0 <= times_ms[i] - times_ms[j] <= 1 }
    }
  }
}

// The fewest whole milliseconds in which the cap allows this kilometre to be run.
pub fn Kilometre.fastest_ms(self, cap: Pace) -> Millis {
  claim is_within_cap(self, result, cap) and not is_within_cap(self, result - 1, cap)

  Int((i128(cap) * @length_m + 999) / 1000)
}

pub fn distance_m(kilometres: [Kilometre]) -> Int { kilometres.sum(km => km.length_m) }
