// Finds signs of a jump that left too few pairs to correct. Nothing here affects the pairing.
import ./clock { Estimate, Fit, Part, Vote }
import ./fitting
import ./limits { Limits }

// For each stretch that's outside the parts, in order of time, its largest group of two or more
// independent votes that agree. `spare` has the votes whose streaks are both unpaired.
pub fn groups(estimate: Estimate, spare: [Vote], limits: Limits) -> List<Fit> {
  claim every group in result {
    group.support.size >= 2
      and clock.are_independent(group.support)
      and every vote in group.support { spare.has(vote) }
  }

  :corrected(parts) = estimate else return []
  var found = List<Fit>()
  for next in 0..=parts.size {
    stretch = spare.filter(vote => is_just_before(next, parts, vote.time))
    group = fitting.largest_group(stretch, limits)
    if group.support.size >= 2 { found.push(group) }
  }

  found
}

// Whether the time is between the pairs of the part at `next` and those of the one before. Either
// part may be missing, at an end of the night.
fn is_just_before(next: Int, parts: [Part], time: Moment) -> Bool {
  (next == 0 or parts[next - 1].fit.end() < time)
    and (next == parts.size or time < parts[next].fit.start())
}
