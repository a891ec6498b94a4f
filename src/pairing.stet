// Finds the meteors that two stations shared. Streaks are named by their positions in their lists.
import ./clock { Estimate, Fit, Vote }
import ./jumps
import ./limits { Limits }
import ./pieces
import ./streak { Streak }
import ./thin
import ./trajectory { Cameras, Trajectory, Verdict, solve, solve_at_any_gap }

// Two streaks that were seen together by the corrected clock, and what geometry says of them.
pub data Candidate { first: Size, second: Size, verdict: Verdict }

// Two streaks that pass the geometry, and their path. It's only a possible pair until a Pairing
// lists it. A meteor that was recorded in pieces has one for each.
pub data Pair { first: Size, second: Size, path: Trajectory, is_by_hand: Bool = false }

// The pairs are in the order of their first streaks. The votes and the candidates are kept to
// explain the streaks that are left over. Only `pair_streaks` makes one, so its claims reach the
// report.
pub type Pairing {
  pub readonly votes: List<Vote>,
  pub readonly clock: Estimate,
  pub readonly candidates: List<Candidate>,
  pub readonly pairs: List<Pair>,
  // Groups of unpaired streaks that agree on another gap, in stretches too thin to correct.
  pub readonly left_out: List<Fit>,
}
  claim share_no_streak(@pairs)
  claim every group in @left_out {
    every vote in group.support { @votes.has(vote) and is_spare(vote, @pairs) }
  }

// A wrong correction invents meteors, so a vote needs closer speeds than a pair does. Few true
// pairs are lost by it, and half of the chance ones.
const max_vote_speed_mismatch = 0.1

pub spec fn share_no_streak(pairs: [Pair]) -> Bool {
  every j in 0..pairs.size {
    every i in 0..j {
      pairs[i].first != pairs[j].first and pairs[i].second != pairs[j].second
    }
  }
}

spec fn is_among(pair: Pair, pairs: [Pair]) -> Bool {
  any each in pairs { identical(each, pair) }
}

// The path is the one that geometry gives for the pair's own two streaks, whose planes cross at no
// less than the least angle.
pub spec fn has_trusted_path(
  pair: Pair,
  cameras: Cameras,
  firsts: [Streak],
  seconds: [Streak],
) -> Bool {
  first = firsts.get(pair.first) else return false
  second = seconds.get(pair.second) else return false
  pair.path.plane_angle >= cameras.min_angle
    and if pair.is_by_hand {
      solve_at_any_gap(cameras, first, second) is :meteor(path) and identical(path, pair.path)
    } else {
      solve(cameras, first, second) is :meteor(path) and identical(path, pair.path)
    }
}

// The vote is for two real streaks that pass the geometry, well enough to vote, and it has their
// path's time and gap.
spec fn is_sound(
  vote: Vote,
  cameras: Cameras,
  firsts: [Streak],
  seconds: [Streak],
  limits: Limits,
) -> Bool {
  0 <= vote.first < firsts.size
    and 0 <= vote.second < seconds.size
    and solve(cameras, firsts[vote.first], seconds[vote.second]) is :meteor(path)
    and vote.time == path.start
    and vote.gap == path.gap
    and -limits.max_offset <= path.gap <= limits.max_offset
    and path.speed_mismatch <= 0.1
}

// If there's a correction, the path agrees with the line of a part whose reach it begins in.
spec fn is_timed_in_reach(path: Trajectory, estimate: Estimate, tolerance: Duration) -> Bool {
  :corrected(parts) = estimate else return true
  any i in 0..parts.size {
    (i == 0 or parts[i - 1].fit.end() < path.start)
      and (i == parts.size - 1 or path.start < parts[i + 1].fit.start())
      and (path.gap - parts[i].fit.line.at(path.start)).abs() <= tolerance
  }
}

// The `named` pairs get their streaks first, whatever the clock says.
pub fn pair_streaks(
  cameras: Cameras,
  firsts: [Streak],
  seconds: [Streak],
  limits: Limits,
  named: [Pair] = [],
) -> Pairing {
  proved require share_no_streak(named)
  proved require every pair in named {
    pair.is_by_hand and has_trusted_path(pair, cameras, firsts, seconds)
  }

  // Every named pair is listed, and no other is marked as made by hand.
  claim every pair in named { is_among(pair, result.pairs) }
  claim every pair in result.pairs { not pair.is_by_hand or is_among(pair, named) }

  // The named pairs have no say in the correction.
  claim identical(
    result.clock,
    jumps.follow(gather_votes(cameras, firsts, seconds, limits), limits),
  )

  claim every pair in result.pairs { has_trusted_path(pair, cameras, firsts, seconds) }

  // Only a pair that's marked as made by hand may disagree with the clock.
  claim every pair in result.pairs {
    pair.is_by_hand or timing_miss(pair.path, result.clock) <= limits.tolerance
  }

  // No pair is made by a part's line outside that part's reach.
  claim every pair in result.pairs {
    pair.is_by_hand or is_timed_in_reach(pair.path, result.clock, limits.tolerance)
  }

  // Two streaks that pass every test are never both left unpaired.
  claim every i in 0..firsts.size {
    every j in 0..seconds.size {
      if are_together_by(result.clock, firsts[i], seconds[j], limits.tolerance)
          and solve(cameras, firsts[i], seconds[j]) returns :meteor(path)
          and timing_miss(path, result.clock) <= limits.tolerance {
        any pair in result.pairs { pair.first == i or pair.second == j }
      }
    }
  }

  // Each part has enough independent votes that agree with its line, and all of those are sound.
  claim if result.clock is :corrected(parts) { jumps.qualifies(parts, result.votes, limits) }
  claim every vote in result.votes { is_sound(vote, cameras, firsts, seconds, limits) }

  // The reasons for unpaired streaks are drawn from the votes and from these.
  claim identical(
    result.candidates,
    gather_candidates(cameras, firsts, seconds, result.clock, limits.tolerance),
  )

  votes = gather_votes(cameras, firsts, seconds, limits)
  estimate = jumps.follow(votes, limits)
  candidates = gather_candidates(cameras, firsts, seconds, estimate, limits.tolerance)
  pairs = one_to_one(named + ranked(candidates, estimate, limits.tolerance))
  left_out = thin.groups(estimate, spare_votes(votes, pairs), limits)
  Pairing { votes, clock: estimate, candidates, pairs, left_out }
}

spec fn is_spare(vote: Vote, pairs: [Pair]) -> Bool {
  every pair in pairs { pair.first != vote.first and pair.second != vote.second }
}

// The votes whose streaks are both unpaired.
fn spare_votes(votes: [Vote], pairs: [Pair]) -> List<Vote> {
  claim every vote in result { votes.has(vote) and is_spare(vote, pairs) }

  firsts = Set.of(pairs.map(pair => Int(pair.first)))
  seconds = Set.of(pairs.map(pair => Int(pair.second)))
  votes.filter(vote => not firsts.has(vote.first) and not seconds.has(vote.second))
}

// Whether the streaks overlap in time, or come within `slack` of it, if the second clock is `error`
// ahead.
fn are_together(first: Streak, second: Streak, error: Duration, slack: Duration) -> Bool {
  second.start() - error <= first.end() + slack and first.start() <= second.end() - error + slack
}

// The same, by any line that reaches the first streak.
spec fn are_together_by(
  estimate: Estimate,
  first: Streak,
  second: Streak,
  slack: Duration,
) -> Bool {
  any error in estimate.errors_at(first.start()) { are_together(first, second, error, slack) }
}

// Only a pair that could be a meteor votes for its gap. Otherwise two aircraft's beacons, flashing
// in step, would outvote a night of meteors.
fn gather_votes(
  cameras: Cameras,
  firsts: [Streak],
  seconds: [Streak],
  limits: Limits,
) -> List<Vote> {
  claim every vote in result { is_sound(vote, cameras, firsts, seconds, limits) }

  // A pair that can't vote may still be listed, and so join two pieces that can. A vote's gap is
  // within `max_offset`, the line is within a tolerance of that, and a listed pair is within a
  // tolerance of the line. So two tolerances further is far enough to look.
  pairs = possible_pairs(cameras, firsts, seconds, limits.max_offset + limits.tolerance * 2)
  numbers = pieces.meteor_numbers(pairs.map(each => each.path), limits)
  var votes = List<Vote>()
  for i, Pair { first, second, path, .. } in pairs {
    if path.gap.abs() <= limits.max_offset and path.speed_mismatch <= max_vote_speed_mismatch {
      votes.push(Vote { first, second, meteor: numbers[i], time: path.start, gap: path.gap })
    }
  }

  votes
}

// The pairs that pass the geometry, and come within `slack` of each other by their own clocks.
fn possible_pairs(
  cameras: Cameras,
  firsts: [Streak],
  seconds: [Streak],
  slack: Duration,
) -> List<Pair> {
  claim every each in result {
    not each.is_by_hand and has_trusted_path(each, cameras, firsts, seconds)
  }

  var pairs = List<Pair>()
  for i, first in firsts {
    for j, second in seconds {
      if not are_together(first, second, 0s, slack) { continue }
      :meteor(path) = solve(cameras, first, second) else continue
      pairs.push(Pair { first: i, second: j, path })
    }
  }

  pairs
}

fn gather_candidates(
  cameras: Cameras,
  firsts: [Streak],
  seconds: [Streak],
  estimate: Estimate,
  tolerance: Duration,
) -> List<Candidate> {
  claim every each in result {
    each.first < firsts.size
      and each.second < seconds.size
      and identical(each.verdict, solve(cameras, firsts[each.first], seconds[each.second]))
  }

  claim every each in result {
    if each.verdict is :meteor(path) { path.plane_angle >= cameras.min_angle }
  }

  claim every i in 0..firsts.size {
    every j in 0..seconds.size {
      if are_together_by(estimate, firsts[i], seconds[j], tolerance) {
        any each in result { each.first == i and each.second == j }
      }
    }
  }

  var candidates = List<Candidate>()
  for i, first in firsts {
    errors = estimate.errors_at(first.start())
    for j, second in seconds {
      if errors.any(error => are_together(first, second, error, tolerance)) {
        candidates.push(Candidate { first: i, second: j, verdict: solve(cameras, first, second) })
      }
    }
  }

  candidates
}

// How far apart the cameras put the meteor's passing of one point, once the clock is corrected.
// Between two parts, it goes by the nearer line.
pub fn timing_miss(path: Trajectory, estimate: Estimate) -> Duration {
  claim any error in estimate.errors_at(path.start) {
    result == max(path.gap - error, error - path.gap)
  }

  claim every error in estimate.errors_at(path.start) {
    result <= max(path.gap - error, error - path.gap)
  }

  claim is_timed_in_reach(path, estimate, result)

  misses = estimate.errors_at(path.start).map(error => (path.gap - error).abs())
  misses.min() else panic("the parts' reaches cover the night")
}

// The candidates that pass every test, with the closest agreement in timing and speed first.
fn ranked(candidates: [Candidate], estimate: Estimate, tolerance: Duration) -> List<Pair> {
  claim every pair in result {
    timing_miss(pair.path, estimate) <= tolerance and any each in candidates {
      each.first == pair.first
        and each.second == pair.second
        and each.verdict is :meteor(path)
        and identical(path, pair.path)
    }
  }

  claim every each in candidates {
    if each.verdict is :meteor(path) and timing_miss(path, estimate) <= tolerance {
      any pair in result { pair.first == each.first and pair.second == each.second }
    }
  }

  claim every pair in result { is_timed_in_reach(pair.path, estimate, tolerance) }
  claim every pair in result { not pair.is_by_hand }

  var passed = List<Pair>()
  for at, candidate in candidates {
    invariant every each in candidates[..at] {
      if each.verdict is :meteor(path) and timing_miss(path, estimate) <= tolerance {
        any pair in passed { pair.first == each.first and pair.second == each.second }
      }
    }

    if candidate.verdict is :meteor(path) and timing_miss(path, estimate) <= tolerance {
      passed.push(Pair { first: candidate.first, second: candidate.second, path })
    }
  }

  passed.sorted_by(pair => {
    timing_miss(pair.path, estimate).float_seconds() / tolerance.float_seconds()
      + pair.path.speed_mismatch / trajectory.max_speed_mismatch
  })
}

// Gives each streak to the first pair that asks for it.
fn one_to_one(proposed: [Pair]) -> List<Pair> {
  claim share_no_streak(result)
  claim every pair in result { is_among(pair, proposed) }

  // A pair is only dropped if one of its streaks went to another.
  claim every each in proposed {
    any pair in result { pair.first == each.first or pair.second == each.second }
  }

  // A pair is kept if none before it asks for either of its streaks.
  claim every j in 0..proposed.size {
    if every i in 0..j {
      proposed[i].first != proposed[j].first and proposed[i].second != proposed[j].second
    } {
      is_among(proposed[j], result)
    }
  }

  var kept = List<Pair>()
  for pair in proposed {
    if kept.any(other => other.first == pair.first or other.second == pair.second) { continue }
    kept.insert(kept.partition_point(other => other.first < pair.first), pair)
  }

  kept
}
