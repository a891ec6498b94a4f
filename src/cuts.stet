// Proposes where to cut a night's votes, to look for a clock's jumps. A wrong cut can't break a
// rule, since jumps.stet judges each division. But a jump can be lost if its cut is missed, or if a
// part has more wrong cuts in it than a stretch can pass over.
import ./clock { ErrorLine, Fit, Part, Vote }
import ./fitting
import ./limits { Limits }

// A night with more votes has too many divisions to try.
const max_quiet_votes = 32

// On a busier night, this keeps the work from growing with the square of the number of jumps.
const max_busy_stride = 12

// There may be several coarser proposals, and the right one has few wrong cuts to pass over.
const coarse_stride = 3

// `positions` go up from 0 to the number of votes. A part's stretch runs from one of them to
// another that's at most `stride` further on in that list.
pub data Cuts { positions: List<Int>, stride: Int }

// Each proposal is searched by itself. The votes have to be in order of time.
pub fn propose(votes: [Vote], limits: Limits) -> List<Cuts> {
  if votes.size <= max_quiet_votes {
    return [Cuts { positions: List.filled_by(votes.size + 1, i => i), stride: votes.size }]
  }

  lines = local_lines(votes, limits)
  var cost = least_cost_of_change, changes = changes_of_line(votes, lines, cost, limits)
  finest = Cuts { positions: [0] + changes + [votes.size], stride: max_busy_stride }
  if changes.size <= max_busy_stride { return [finest] }

  // While the cameras share few meteors, the trail hops after chance pairs, and may cut one part
  // more often than a stretch can pass over. Those hops gain little, so a higher cost drops them.
  var proposals: List<Cuts> = [finest]
  while not changes.is_empty() {
    cost *= 2.0
    fewer = changes_of_line(votes, lines, cost, limits)
    if fewer != changes {
      proposals.push(Cuts { positions: [0] + fewer + [votes.size], stride: coarse_stride })
    }

    changes = fewer
  }

  proposals
}

// The likely lines of windows that hold from half of the votes down to two. Each window overlaps
// the next by half.
fn local_lines(votes: [Vote], limits: Limits) -> List<ErrorLine> {
  var lines = List<ErrorLine>(), steps = 4
  while steps <= votes.size {
    for step in 0..(steps - 1) {
      window = votes[(votes.size * step / steps)..(votes.size * (step + 2) / steps)]
      fit = fitting.closest_fit(window, limits)
      if fit.support.size < 2 or lines.any(line => stands_in_for(line, fit, limits)) { continue }
      if is_likely(fit, window, limits) { lines.push(fit.line) }
    }

    steps = steps * 3 / 2
  }

  lines
}

// This asks less than a correction does, since a window seldom holds all of a thin part's pairs and
// none of its neighbours'.
fn is_likely(fit: Fit, window: [Vote], limits: Limits) -> Bool {
  2 * fit.support.size >= window.size
    or Part { fit, rival: fitting.rival_of(fit, window, limits) }.stands_out()
}

// It isn't enough that the fit's pairs agree with the line, which may slant across a small jump.
fn stands_in_for(line: ErrorLine, fit: Fit, limits: Limits) -> Bool {
  [fit.start(), fit.end()].all(
    time => (line.at(time) - fit.line.at(time)).abs() <= limits.tolerance / 2
  )
}

// A way through the votes so far, which scores about 1 for each that agrees with the line that it's
// on. `changes` are the positions where it changed lines, and `run` counts its votes since the
// last.
data Trail { score: F64 = 0.0, changes: List<Int> = [], run: Int = 0 }

// A change has to gain at least a vote, and how far the votes miss their lines only settles a tie.
const least_cost_of_change = 0.9
const cost_of_miss = 0.01

// Where the trail with the best score changes lines, by Viterbi's algorithm.
fn changes_of_line(
  votes: [Vote],
  lines: [ErrorLine],
  cost_of_change: F64,
  limits: Limits,
) -> List<Int> {
  // For each line, the best trail that ends on it.
  var trails = List.filled(lines.size, Trail {})
  for position, vote in votes {
    errors = lines.map(line => line.at(vote.time))
    var advanced = List<(Int, Trail)>()
    for own, error in errors {
      miss = (vote.gap - error).abs().float_seconds() / limits.tolerance.float_seconds()
      if miss > 1.0 { continue }

      var trail = trails[own]
      for other, before in trails {
        score = before.score - cost_of_change
        if score > trail.score and may_change(before, error - errors[other], limits) {
          trail = Trail { score, changes: before.changes + [position] }
        }
      }

      trail.score += 1.0 - cost_of_miss * miss * miss
      trail.run += 1
      advanced.push((own, trail))
    }

    for (own, trail) in take advanced { trails[own] = trail }
  }

  trails.max_by(trail => trail.score)?.changes else []
}

// Otherwise a trail would hop between lines to pick up each loosely timed pair.
fn may_change(trail: Trail, jump: Duration, limits: Limits) -> Bool {
  trail.run >= limits.min_pairs and jump.abs() > limits.tolerance * 2
}
