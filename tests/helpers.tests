// The races and shortcuts that several files of tests share.

import random
import rebalancer { Climb, HillFigures, Kilometre, Millis, Pace, Plan, Race, Split, rebalance }

// A race of whole kilometres with these climbs, and no hill figures.
pub fn race_over(climbs: [Climb], target_ms: Millis, cap: Pace = 260_000) -> Race {
  Race { course: climbs.map(climb_m => Kilometre { climb_m }), target_ms, cap }
}

// README.md's first race: four kilometres, to be run at 5:00 each, with a cap of 4:40.
pub const gentle = race_over([0, 20, 0, -20], target_ms: 1_200_000, cap: 280_000)

// README.md's race with hill figures. Its first plan is 5:00, 6:00, 5:00 and 4:30.
pub const hilly = Race {
  ..race_over([0, 50, 0, -50], target_ms: 1_230_000, cap: 260_000),
  hills: HillFigures { up: 40, down: 20 },
}

// A marathon in 3:30:00, with no hills.
pub const flat_marathon = Race {
  course: List.filled(42, Kilometre {}) + [Kilometre { length_m: 195 }],
  target_ms: 12_600_000,
  cap: 260_000,
}

// A marathon in 3:30:00, whose kilometres each climb or descend by up to 60 m.
pub fn rolling_marathon(seed: u64) -> Race {
  var rng = random.new(seed)
  whole = List.filled_by(42, _ => Kilometre { climb_m: rng.below(121) - 60 })
  Race {
    course: whole + [Kilometre { length_m: 195, climb_m: 2 }],
    target_ms: 12_600_000,
    cap: 280_000,
  }
}

// The plan after just this split.
pub fn plan_at(race: Race, km: Size, elapsed_ms: Millis) -> Plan {
  rebalance(race, [Split { km, elapsed_ms }])
}
