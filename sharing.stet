// Shares lost or spare time among kilometres by their length and grade. Both planners do that in
// the same way, and differ only in the times that they start from.

part proofs/sharing

must not panic

import ./course { Kilometre }
import ./legs { Lead, Leg, Level, Ticks, is_no_faster, level_limit, ticks_per_ms }
import ./rules/sharing as sharing_rules { fair_pace_ns }

// The share of a flat kilometre. Each tenth of a percent of grade adds or removes one.
const flat_share = 100

// A grade that's steeper than 9% counts as 9%, so that every kilometre has some share.
const steepest_grade = 90

// In tenths of a percent.
type Grade = Int where -steepest_grade <= it <= steepest_grade

pub const ns_per_ms = 1_000_000

// What a pace of one nanosecond for each kilometre comes to over a metre.
pub const ticks_per_m = ticks_per_ms / (1000 * ns_per_ms)

// A climb makes up less of any lost time, and takes more of any spare time.
pub fn graded_leg(km: Kilometre, start: Ticks, lead: Lead, limit_ms: i128) -> Leg {
  require limit_ms >= 1

  grade = grade_of(km)
  Leg {
    start,
    step_down: (flat_share - grade) * km.length_m * ticks_per_m,
    step_up: (flat_share + grade) * km.length_m * ticks_per_m,
    lead,
    limit_ms,
  }
}

fn grade_of(km: Kilometre) -> Grade { km.grade().clamp(-steepest_grade, steepest_grade) }
