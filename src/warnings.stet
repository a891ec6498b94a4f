// Decides what a report should warn of, about a correction. Nothing here affects the pairing.
import ./clock { Fit, Part }
import ./fitting
import ./limits { Limits, MaxDrift }

// The drift is extended beyond a part's pairs, so it's rough if they span less than this.
pub const min_span_for_drift = 30m

// Time gaps can't tell which clock is off, and trusting the wrong one turns every sight line. From
// this error on, that's worth a reminder.
const large_error = 60s

// The pairs are taken to check the clock for this long before the first and after the last.
const checked_margin = 1h

pub data Warnings {
  by_part: List<PartWarnings>,
  // Groups that agree on another gap, in stretches too thin to correct.
  left_out: List<Fit>,
  // The time of the first pair or the last, if the clock may have jumped unseen beyond it.
  unchecked_before: Moment?,
  unchecked_after: Moment?,
  is_error_large: Bool,
}

pub data PartWarnings { is_drift_rough: Bool, drift_limit_reached: MaxDrift?, may_be_chance: Bool }

// `lone_starts` are the times when the first station's "one camera only" streaks begin.
pub fn about(parts: [Part], left_out: [Fit], lone_starts: [Moment], limits: Limits) -> Warnings {
  // A jump to or from beyond `max_offset` leaves no pairs to show it, but only lone streaks.
  from = parts[0].fit.start()
  to = parts[parts.size - 1].fit.end()
  early = lone_starts.count(start => from - start > checked_margin)
  late = lone_starts.count(start => start - to > checked_margin)
  Warnings {
    by_part: parts.map(part => about_part(part, parts.size, limits)),
    left_out,
    unchecked_before: if early >= limits.min_pairs { from } else { none },
    unchecked_after: if late >= limits.min_pairs { to } else { none },
    is_error_large: parts.any(part => part.fit.largest_error() >= large_error),
  }
}

fn about_part(part: Part, part_count: Int, limits: Limits) -> PartWarnings {
  PartWarnings {
    is_drift_rough: part.fit.end() - part.fit.start() < min_span_for_drift,
    drift_limit_reached: if fitting.is_at_drift_limit(part.fit, limits) {
      limits.max_drift
    } else {
      none
    },
    may_be_chance: part_count > 1 and barely_stands_out(part),
  }
}

// A busy night has so many stretches that chance pairs sometimes do this well in one of them.
fn barely_stands_out(part: Part) -> Bool {
  part.fit.support.size < 10 and part.fit.support.size <= 4 * part.rival
}
