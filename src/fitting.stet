// Searches for the one straight line that the most votes agree with. Chance pairs scatter, while
// true ones share a gap that creeps along a line as the clock drifts. A clock that jumps needs
// several lines, which jumps.stet puts together.
import ./clock { ErrorLine, Estimate, Fit, Part, Vote }
import ./limits { Limits }

const no_error = ErrorLine { time: Moment.epoch(), offset_seconds: 0.0, drift: 0.0 }

// How a line is drawn through a band of votes. The closest line is nearer the truth, but may leave
// some of them out. The band's middle keeps them all, but chance votes at its edge pull it aside.
type Placing = closest | middle

// Supposes that the clock didn't jump, so a correction has one part.
pub fn steady_estimate(votes: [Vote], limits: Limits) -> Estimate {
  claim if result is :corrected(parts) {
    parts.size == 1 and clock.is_earned(parts[0], votes, limits)
  }

  claim if result is :too_few(pairs) { pairs < limits.min_pairs }

  // The closest line may drop the very pair that the correction needs.
  band = fullest_band(votes, limits)
  closest = estimate_by(band, :closest, votes, limits)
  if closest is :corrected(..) { closest } else { estimate_by(band, :middle, votes, limits) }
}

inline fn estimate_by(
  band: ErrorLine,
  placing: Placing,
  votes: [Vote],
  limits: Limits,
) -> Estimate {
  best = fit_through(band, placing, votes, limits)
  pairs = best.support.size
  if pairs < limits.min_pairs { return :too_few(pairs) }

  part = Part { fit: best, rival: rival_of(best, votes, limits) }
  if part.stands_out() { :corrected([part]) } else { :unclear(pairs, part.rival) }
}

// On a crowded night, a few chance pairs always line up. The best line through the other votes
// shows how many. It also catches a jump among the votes.
pub fn rival_of(fit: Fit, votes: [Vote], limits: Limits) -> Int {
  others = votes.filter(vote => not vote.agrees_with(fit.line, limits.tolerance))
  largest_group(others, limits).support.size
}

// The count is never less than a steady correction would have from the other votes alone.
pub proof fn rival_is_counted_in_full(fit: Fit, votes: List<Vote>, limits: Limits) {
  spec others = votes.filter(vote => not vote.agrees_with(fit.line, limits.tolerance))
  claim if rival_of(fit, votes, limits) returns rival
      and steady_estimate(others, limits) returns :corrected([other]) {
    rival >= other.fit.support.size
  }
}

// For when only the count matters, so that whichever placing keeps more pairs will do.
pub fn largest_group(votes: [Vote], limits: Limits) -> Fit {
  band = fullest_band(votes, limits)
  closest = fit_through(band, :closest, votes, limits)
  middle = fit_through(band, :middle, votes, limits)
  if middle.support.size > closest.support.size { middle } else { closest }
}

pub fn closest_fit(votes: [Vote], limits: Limits) -> Fit {
  fit_through(fullest_band(votes, limits), :closest, votes, limits)
}

fn fit_through(band: ErrorLine, placing: Placing, votes: [Vote], limits: Limits) -> Fit {
  claim clock.are_independent(result.support)
  claim every vote in result.support {
    votes.has(vote) and vote.agrees_with(result.line, limits.tolerance)
  }

  var line = band
  if placing == :closest {
    // The band is only roughly placed, so the line is fitted again to the votes that it then takes
    // in.
    for _ in 0..2 {
      line = least_squares(support_for(line, votes, limits.tolerance), limits)
    }
  }

  Fit { line, support: support_for(line, votes, limits.tolerance) }
}

fn support_for(line: ErrorLine, votes: [Vote], tolerance: Duration) -> List<Vote> {
  claim clock.are_independent(result)
  claim every vote in result { votes.has(vote) and vote.agrees_with(line, tolerance) }

  clock.independent(votes.filter(vote => vote.agrees_with(line, tolerance)))
}

// A vote, and its gap in seconds once a trial drift is taken out.
data Levelled { seconds: F64, vote: Vote }

// Tries each drift, and slides a band that's two tolerances wide across the gaps. Returns the
// middle of the band that has the most independent votes. Of two with as many, the straighter wins.
fn fullest_band(votes: [Vote], limits: Limits) -> ErrorLine {
  start = votes.map(vote => vote.time).min() else return no_error
  end = votes.map(vote => vote.time).max() else return no_error
  tolerance = limits.tolerance.float_seconds()
  var best = no_error, most = 0, least_scatter = 0.0
  var levelled = votes.map(vote => Levelled { seconds: 0.0, vote })
  for drift in trial_drifts(end - start, limits) {
    for edit each in levelled {
      each.seconds =
        each.vote.gap.float_seconds() - drift * (each.vote.time - start).float_seconds()
    }

    levelled.sort_by(each => each.seconds)
    var past = 0, last_tried = -F64.infinity()
    for from, lowest in levelled {
      while past < levelled.size and levelled[past].seconds <= lowest.seconds + 2.0 * tolerance {
        past += 1
      }

      // Trying every band of a dense cluster would take quadratic time, and find little more.
      if past - from < most or lowest.seconds < last_tried + tolerance / 8.0 { continue }
      last_tried = lowest.seconds
      found = clock.independent(levelled[from..past].map(each => each.vote))
      scatter = scatter_of(found, limits)
      if found.size > most or (found.size == most and scatter < least_scatter) {
        middle = (lowest.seconds + levelled[past - 1].seconds) / 2.0
        best = ErrorLine { time: start, offset_seconds: middle, drift }
        most = found.size
        least_scatter = scatter
      }
    }
  }

  best
}

// The sum of the squares of the votes' misses from the line that's closest to them.
pub fn scatter_of(votes: [Vote], limits: Limits) -> F64 {
  line = least_squares(votes, limits)
  votes.sum(vote => (vote.gap - line.at(vote.time)).float_seconds().powi(2))
}

// Returns drifts that differ by one tolerance over the span, gentlest first so that it wins a tie.
fn trial_drifts(span: Duration, limits: Limits) -> List<F64> {
  seconds = span.float_seconds()
  tolerance = limits.tolerance.float_seconds()

  // The error stays within `max_offset` either way, which bounds the work however long the span is.
  most_change = min(limits.steepest() * seconds, 2.0 * limits.max_offset.float_seconds())
  steps = (most_change / tolerance).round().to_int() else panic("the change is limited")
  var drifts: List<F64> = [0.0]
  for step in 1..=steps {
    drift = min(F64(step) * tolerance / seconds, limits.steepest())
    drifts.extend([drift, -drift])
  }

  drifts
}

// The closest line to the votes whose drift is within the limit.
fn least_squares(votes: [Vote], limits: Limits) -> ErrorLine {
  origin = (votes.first() else return no_error).time
  points = votes.map(vote => ((vote.time - origin).float_seconds(), vote.gap.float_seconds()))
  mean_time = points.sum(((time, _)) => time) / F64(points.size)
  mean_gap = points.sum(((_, gap)) => gap) / F64(points.size)
  spread = points.sum(((time, _)) => (time - mean_time).powi(2))
  rise = points.sum(((time, gap)) => (time - mean_time) * (gap - mean_gap))
  steepest = limits.steepest()
  drift = if spread > 0.0 { (rise / spread).clamp(-steepest, steepest) } else { 0.0 }
  ErrorLine { time: origin, offset_seconds: mean_gap - drift * mean_time, drift }
}

// Whether the pairs drift as fast as the limit allows, so that the real drift may be faster.
pub fn is_at_drift_limit(fit: Fit, limits: Limits) -> Bool {
  least_squares(fit.support, limits).drift.abs() >= limits.steepest()
}
