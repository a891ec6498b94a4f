// Follows a clock that jumps in the night. It cuts the votes into stretches, corrects each as if it
// were a night of its own, and keeps the best division whose parts hold together.
import ./clock { Estimate, Fit, Part, Vote }
import ./cuts { Cuts }
import ./fitting
import ./limits { Limits }

// Each part has earned its correction, with pairs of its own, and each jump is real.
pub spec fn qualifies(parts: [Part], votes: [Vote], limits: Limits) -> Bool {
  parts.size > 0
    and (every part in parts { clock.is_earned(part, votes, limits) })
    and (every j in 0..parts.size {
      every i in 0..j { are_apart(parts[i].fit, parts[j].fit) }
    })
    and every i in 1..parts.size { is_jump(parts[i - 1].fit, parts[i].fit, limits) }
}

// All of one fit's pairs come at least 10 seconds before all of the other's, and share no streak
// or meteor with them.
pub spec fn are_apart(before: Fit, after: Fit) -> Bool {
  every later in after.support {
    every earlier in before.support {
      later.first != earlier.first
        and later.second != earlier.second
        and later.meteor != earlier.meteor
        and later.time - earlier.time >= 10s
    }
  }
}

// The lines are over two tolerances apart midway, and each has enough pairs that the other misses.
spec fn is_jump(before: Fit, after: Fit, limits: Limits) -> Bool {
  midway = before.end() + (after.start() - before.end()) / 2
  (after.line.at(midway) - before.line.at(midway)).abs() > limits.tolerance * 2
    and before.support.count(vote => (vote.gap - after.line.at(vote.time)).abs() > limits.tolerance)
      >= limits.min_pairs
    and after.support.count(vote => (vote.gap - before.line.at(vote.time)).abs() > limits.tolerance)
      >= limits.min_pairs
}

pub fn follow(votes: [Vote], limits: Limits) -> Estimate {
  claim if result is :corrected(parts) { qualifies(parts, votes, limits) }
  claim if result is :too_few(pairs) { pairs < limits.min_pairs }

  steady = fitting.steady_estimate(votes, limits)

  // If every vote agrees with one line, there's nothing for a jump to explain.
  if steady is :corrected([Part { rival: 0, .. }]) { return steady }

  in_order = votes.sorted_by(vote => vote.time)
  var divisions = List<List<Part>>()
  for proposed in cuts.propose(in_order, limits) {
    invariant every parts in divisions { qualifies(parts, votes, limits) }

    divisions.push(best_division(in_order, proposed, limits) else continue)
  }

  divided = divisions.min_by(parts => rank(parts, limits)) else return steady
  if steady is :corrected(whole) and rank(whole, limits) <= rank(divided, limits) { return steady }
  :corrected(divided)
}

// The lowest has the most pairs, then the fewest parts, and then the straightest.
fn rank(parts: [Part], limits: Limits) -> (Int, Int, F64) {
  scatter = parts.sum(part => fitting.scatter_of(part.fit.support, limits))
  (-parts.sum(part => part.fit.support.size), parts.size, scatter)
}

// The best correction in two or more parts. The votes are in order of time.
fn best_division(votes: [Vote], proposed: Cuts, limits: Limits) -> List<Part>? {
  claim if result is some(parts) { qualifies(parts, votes, limits) }

  positions = proposed.positions

  // For each cut, corrections that would qualify if the night ended there, best first.
  var divisions = List.filled(positions.size, List<List<Part>>())
  for to in 1..positions.size {
    invariant every each in divisions {
      every parts in each { qualifies(parts, votes, limits) }
    }

    var found = List<List<Part>>()
    for from in max(to - proposed.stride, 0)..to {
      invariant every parts in found { qualifies(parts, votes, limits) }

      is_whole_night = from == 0 and to == positions.size - 1
      if is_whole_night or (from > 0 and divisions[from].is_empty()) { continue }
      found.push(
        best_with(votes, positions[from], positions[to], divisions[from], limits) else continue
      )
    }

    divisions[to] = found.sorted_by(parts => rank(parts, limits))
  }

  divisions[positions.size - 1].first()
}

// The best correction for the votes before `to` whose last part is made from those from `from` on.
// `divisions` are the corrections for the votes before that.
fn best_with(
  votes: [Vote],
  from: Int,
  to: Int,
  divisions: [List<Part>],
  limits: Limits,
) -> List<Part>? {
  proved require every earlier in divisions { qualifies(earlier, votes, limits) }
  claim if result is some(parts) { qualifies(parts, votes, limits) }

  :corrected([part]) = fitting.steady_estimate(votes[from..to], limits) else return none
  if from == 0 { return [part] }

  var found = List<List<Part>>()
  for earlier in divisions {
    invariant every parts in found { qualifies(parts, votes, limits) }

    next = apart_from(earlier, part, votes[from..to], limits) else continue
    found.push(joined(earlier, next, votes, to, limits) else continue)

    // The divisions come best first, so a later one can only win by leaving the part more pairs.
    if next == part { break }
  }

  found.min_by(parts => rank(parts, limits))
}

// A stretch's part, fitted again if any of its pairs isn't independent of the earlier parts'. That
// happens just after the cut, or where a clock that jumped back lets one streak agree with both.
fn apart_from(earlier: [Part], part: Part, stretch: [Vote], limits: Limits) -> Part? {
  proved require clock.is_earned(part, stretch, limits)
  claim if result is some(next) {
    clock.is_earned(next, stretch, limits)
      and every each in earlier { are_apart(each.fit, next.fit) }
  }

  if part.fit.support.all(vote => comes_after(vote, earlier)) { return part }
  free = stretch.filter(vote => comes_after(vote, earlier))
  :corrected([refitted]) = fitting.steady_estimate(free, limits) else return none
  refitted
}

fn comes_after(vote: Vote, parts: [Part]) -> Bool {
  parts.all(part => part.fit.support.all(earlier => vote.is_independent_after(earlier)))
}

// Adds a part, if the jump to it is real and the parts on both sides stand out in their reaches.
// The night is taken to end before the vote at `to`.
fn joined(earlier: [Part], next: Part, votes: [Vote], to: Int, limits: Limits) -> List<Part>? {
  proved require qualifies(earlier, votes, limits) and clock.is_earned(next, votes, limits)
  proved require every each in earlier { are_apart(each.fit, next.fit) }
  claim if result is some(parts) { qualifies(parts, votes, limits) }

  if not is_real_jump(earlier[earlier.size - 1].fit, next.fit, limits) { return none }

  var parts = earlier + [next]
  for i in (parts.size - 2)..parts.size {
    in_reach = votes[..to].filter(vote => clock.is_in_reach(vote.time, parts, i))
    parts[i].rival = fitting.rival_of(parts[i].fit, in_reach, limits)
    if not parts[i].stands_out() { return none }
  }

  parts
}

// Otherwise a drift that bends, or timing that's loose, would be taken for a jump.
fn is_real_jump(before: Fit, after: Fit, limits: Limits) -> Bool {
  claim result == is_jump(before, after, limits)

  before.jump_to(after).abs() > limits.tolerance * 2
    and pairs_beyond(before, after, limits.tolerance) >= limits.min_pairs
    and pairs_beyond(after, before, limits.tolerance) >= limits.min_pairs
}

fn pairs_beyond(own: Fit, other: Fit, tolerance: Duration) -> Int {
  own.support.count(vote => not vote.agrees_with(other.line, tolerance))
}
