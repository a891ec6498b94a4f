// The options that limit the search for the clock's error, and their ranges.

pub type MaxOffset = Duration where 0s <= it <= 24h, "must be from 0s to 24h"
pub type MaxDrift = F64 where 0.0 <= it <= 60.0, "must be from 0 to 60 seconds an hour"
pub type Tolerance = Duration where 10ms <= it <= 1m, "must be from 10ms to 1m"
pub type MinPairs = Int where it >= 2, "must be at least 2, since one gap doesn't recur"

// `max_drift` is in seconds an hour. `tolerance` is how far a true pair's gap may be from the line.
pub data Limits {
  max_offset: MaxOffset,
  max_drift: MaxDrift,
  tolerance: Tolerance,
  min_pairs: MinPairs,
}

// The fastest drift, in seconds a second.
pub fn Limits.steepest(self) -> F64 { @max_drift / 3600.0 }

// Whether one line could take in two pairs that come `apart`, and whose gaps differ by `change`.
pub fn Limits.could_agree(self, change: Duration, apart: Duration) -> Bool {
  (change.abs() - @tolerance * 2).float_seconds() <= @steepest() * apart.abs().float_seconds()
}
