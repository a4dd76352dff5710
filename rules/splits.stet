// The rules for which split is the furthest, and for what an error may say about the splits.

part of splits

// Whether `last` was recorded, and every other split is both nearer the start and earlier.
pub spec fn is_furthest(last: Split, splits: [Split]) -> Bool {
  if splits.is_empty() { return last.km == 0 and last.elapsed_ms == 0 }

  splits.has(last) and (last.km == 0 or last.elapsed_ms > 0) and every split in splits {
    split == last or (split.km < last.km and split.elapsed_ms < last.elapsed_ms)
  }
}

// Whether the error names splits that were recorded, and they have the fault that it says. The
// start needn't be recorded, but it can only contradict a kilometre that's said to take no time.
pub spec fn SplitError.is_true_of(self, splits: [Split], km_count: Int) -> Bool {
  match self {
    :past_finish(last) => goes_furthest(last, splits) and last.km > km_count
    :contradiction(other, last) => goes_furthest(last, splits)
      and (splits.has(other) or (other == start and last.km > 0))
      and other != last
      and (other.km == last.km or other.elapsed_ms >= last.elapsed_ms)
  }
}

spec fn goes_furthest(last: Split, splits: [Split]) -> Bool {
  splits.has(last) and every split in splits { split.km <= last.km }
}
