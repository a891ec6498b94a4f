// Follows a clock that jumps in the night. It cuts the votes into stretches, corrects each as if it
// were a night of its own, and keeps the best division whose parts hold together.
import ./clock { Estimate, Fit, Limits, Part, Vote }
import ./cuts { Cuts }

pub fn follow(votes: [Vote], limits: Limits) -> Estimate {
  steady = clock.estimate(votes, limits)

  // If every vote agrees with one line, there's nothing for a jump to explain.
  if steady is :corrected([Part { rival: 0, .. }]) { return steady }

  in_order = votes.sorted_by(vote => vote.time)
  divided = best_division(in_order, cuts.propose(in_order, limits), limits) else return steady
  if steady is :corrected(whole) and rank(whole, limits) <= rank(divided, limits) { return steady }
  :corrected(divided)
}

// The lowest has the most pairs, then the fewest parts, and then the straightest.
fn rank(parts: [Part], limits: Limits) -> (Int, Int, F64) {
  scatter = parts.sum(part => clock.scatter_of(part.fit.support, limits))
  (-parts.sum(part => part.fit.support.size), parts.size, scatter)
}

// The best correction in two or more parts. The votes are in order of time.
fn best_division(votes: [Vote], proposed: Cuts, limits: Limits) -> List<Part>? {
  positions = proposed.positions

  // For each cut, corrections that would qualify if the night ended there, best first.
  var divisions = List.filled(positions.size, List<List<Part>>())
  for to in 1..positions.size {
    var found = List<List<Part>>()
    for from in max(to - proposed.stride, 0)..to {
      is_whole_night = from == 0 and to == positions.size - 1
      if is_whole_night or (from > 0 and divisions[from].is_empty()) { continue }
      stretch = votes[positions[from]..positions[to]]
      :corrected([part]) = clock.estimate(stretch, limits) else continue
      if from == 0 { found.push([part]) }
      if best_ending_in(part, stretch, divisions[from], votes[..positions[to]], limits)
          is some(parts) {
        found.push(parts)
      }
    }

    divisions[to] = found.sorted_by(parts => rank(parts, limits))
  }

  divisions[positions.size - 1].first()
}

// The best way to go on from one of `divisions` with a stretch's part. `votes` ends with the
// stretch.
fn best_ending_in(
  part: Part,
  stretch: [Vote],
  divisions: [List<Part>],
  votes: [Vote],
  limits: Limits,
) -> List<Part>? {
  var found = List<List<Part>>()
  for earlier in divisions {
    next = apart_from(earlier, part, stretch, limits) else continue
    found.push(joined(earlier, next, votes, limits) else continue)

    // The divisions come best first, so a later one can only win by leaving the part more pairs.
    if next == part { break }
  }

  found.min_by(parts => rank(parts, limits))
}

// A stretch's part, fitted again if any of its pairs isn't independent of the earlier parts'. That
// happens just after the cut, or where a clock that jumped back lets one streak agree with both.
fn apart_from(earlier: [Part], part: Part, stretch: [Vote], limits: Limits) -> Part? {
  if part.fit.support.all(vote => comes_after(vote, earlier)) { return part }
  free = stretch.filter(vote => comes_after(vote, earlier))
  :corrected([refitted]) = clock.estimate(free, limits) else return none
  refitted
}

fn comes_after(vote: Vote, parts: [Part]) -> Bool {
  parts.all(part => part.fit.support.all(earlier => vote.is_independent_after(earlier)))
}

// Adds a part, if the jump to it is real and the parts on both sides stand out in their reaches.
fn joined(earlier: [Part], next: Part, votes: [Vote], limits: Limits) -> List<Part>? {
  if not is_real_jump(earlier[earlier.size - 1].fit, next.fit, limits) { return none }

  var parts = earlier + [next]
  for i in (parts.size - 2)..parts.size {
    in_reach = votes.filter(vote => clock.is_in_reach(vote.time, parts, i))
    parts[i].rival = parts[i].fit.rival_among(in_reach, limits)
    if not parts[i].stands_out() { return none }
  }

  parts
}

// Otherwise a drift that bends, or timing that's loose, would be taken for a jump.
fn is_real_jump(before: Fit, after: Fit, limits: Limits) -> Bool {
  before.jump_to(after).abs() > limits.tolerance * 2
    and pairs_beyond(before, after, limits.tolerance) >= limits.min_pairs
    and pairs_beyond(after, before, limits.tolerance) >= limits.min_pairs
}

fn pairs_beyond(own: Fit, other: Fit, tolerance: Duration) -> Int {
  own.support.count(vote => not vote.agrees_with(other.line, tolerance))
}
