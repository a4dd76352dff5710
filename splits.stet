// Works out how far a runner has got from the splits recorded so far.

part rules/splits

must not panic

import json { Json }
import ./course { Millis }

// The time on the runner's clock at the end of kilometre `km`. The first kilometre is 1, and 0 is
// the start.
pub data Split is Json { km: Size, elapsed_ms: Millis }

pub type SplitError =
  | past_finish(Split)  // The course doesn't have this kilometre, so it may be the wrong course.
  | contradiction(other: Split, furthest: Split)  // These two can't both be true.

SplitError is Shown {
  fn text(self) -> Text {
    match self {
      :past_finish(split) => "the split for km {split.km} is past the end of the course"
      :contradiction(other, last) =>
        "km {other.km} at {other.elapsed_ms} ms contradicts km {last.km} at {last.elapsed_ms} ms"
    }
  }
}

const start = Split { km: 0, elapsed_ms: 0 }

// Returns the furthest split, or the start if there are none. Live timing misses, repeats and
// reorders splits, and none of that changes the answer.
pub fn furthest(splits: [Split], km_count: Size) -> Split fails SplitError {
  claim succeeds
    == any last in splits + [start] { is_furthest(last, splits) and last.km <= km_count }
  claim if succeeds { is_furthest(result, splits) and result.km <= km_count }
  claim if fails problem { problem.is_true_of(splits, km_count) }

  last = splits.max_by(split => split.km) else start
  if last.km > km_count { fail :past_finish(last) }

  // The whole plan rests on this one split, so any doubt about it would make every time wrong.
  if last.km > 0 and last.elapsed_ms == 0 { fail :contradiction(start, last) }
  for split in splits {
    is_earlier = split.km < last.km and split.elapsed_ms < last.elapsed_ms
    if split != last and not is_earlier { fail :contradiction(split, last) }
  }

  last
}
