// Estimates the second clock's error from the time gaps between streaks. Chance pairs scatter,
// while true ones share a gap that creeps along a straight line as the clock drifts.
import ./limits { Limits }

// Two streaks, by their positions in their stations, that would be one meteor if the second clock
// was `gap` ahead when the first read `time`. Pieces of one meteor have the same number in
// `meteor`.
pub data Vote { first: Int, second: Int, meteor: Int, time: Moment, gap: Duration }

// How far ahead the second clock is. `drift` is in seconds a second.
pub data ErrorLine { time: Moment, offset_seconds: F64, drift: F64 }

const no_error = ErrorLine { time: Moment.epoch(), offset_seconds: 0.0, drift: 0.0 }

// How a line is drawn through a band of votes. The closest line is nearer the truth, but may leave
// some of them out. The band's middle keeps them all, but chance votes at its edge pull it aside.
type Placing = closest | middle

// A line, and independent votes that agree with it, in order of time.
pub data Fit { line: ErrorLine, support: List<Vote> }

// The correction from one jump of the clock to the next. `rival` is the most independent pairs in
// its reach that agree on some other line.
pub data Part { fit: Fit, rival: Int }

// The parts are in order of time.
pub type Estimate =
  | corrected(parts: List<Part>)
  | too_few(pairs: Int)
  | unclear(pairs: Int, rival: Int)

// Streaks that are closer than this may be pieces of one event, such as a meteor that broke up.
const min_spacing = 10s

// `time` goes by the first clock.
pub fn ErrorLine.at(self, time: Moment) -> Duration {
  Duration.from_float_seconds(@offset_seconds + @drift * (time - @time).float_seconds())
    else panic("the offset and the drift are limited")
}

// The same error, at the moment when the second clock read `reading`.
fn ErrorLine.at_reading(self, reading: Moment) -> Duration {
  Duration.from_float_seconds(@at(reading).float_seconds() / (1.0 + @drift))
    else panic("the drift is limited")
}

// A part reaches from the previous part's last pair to the next part's first, leaving out both.
pub fn is_in_reach(time: Moment, parts: [Part], index: Int) -> Bool {
  (index == 0 or parts[index - 1].fit.end() < time)
    and (index == parts.size - 1 or time < parts[index + 1].fit.start())
}

// The errors that pairing allows for. Between two parts there are two, since nobody knows just when
// the clock jumped. With no correction, the clocks are taken as they are.
pub fn Estimate.errors_at(self, time: Moment) -> List<Duration> {
  claim if self is not :corrected(..) { result == [0s] }
  claim if self is :corrected(parts) {
    every error in result {
      any i in 0..parts.size {
        is_in_reach(time, parts, i) and error == parts[i].fit.line.at(time)
      }
    }
  }

  claim if self is :corrected(parts) {
    every i in 0..parts.size {
      if is_in_reach(time, parts, i) { result.has(parts[i].fit.line.at(time)) }
    }
  }

  :corrected(parts) = self else return [0s]
  var errors = List<Duration>()
  for i, part in parts {
    if is_in_reach(time, parts, i) { errors.push(part.fit.line.at(time)) }
  }

  errors
}

// The errors that the second clock may have had when it read `reading`.
pub fn Estimate.errors_at_reading(self, reading: Moment) -> List<Duration> {
  :corrected(parts) = self else return [0s]
  errors = parts.map(part => part.fit.line.at_reading(reading))
  var possible = List<Duration>()
  for i, error in errors {
    if is_in_reach(reading - error, parts, i) { possible.push(error) }
  }

  // A clock that jumped forward skipped some readings, and no part has a better claim to those.
  if possible.is_empty() { errors } else { possible }
}

// The times of a fit's first and last pairs.
pub fn Fit.start(self) -> Moment { @support[0].time }
pub fn Fit.end(self) -> Moment { @support[@support.size - 1].time }

// The larger of the errors at those two times, whether ahead or behind.
pub fn Fit.largest_error(self) -> Duration { max(@line.at(@start()).abs(), @line.at(@end()).abs()) }

// How much the second clock gained between this fit's pairs and the next's, measured midway.
pub fn Fit.jump_to(self, next: Fit) -> Duration {
  midway = @end() + (next.start() - @end()) / 2
  next.line.at(midway) - @line.at(midway)
}

// Whether the pairs drift as fast as the limit allows, so that the real drift may be faster.
pub fn Fit.is_at_drift_limit(self, limits: Limits) -> Bool {
  least_squares(@support, limits).drift.abs() >= limits.steepest()
}

pub fn Vote.agrees_with(self, line: ErrorLine, tolerance: Duration) -> Bool {
  (@gap - line.at(@time)).abs() <= tolerance
}

pub fn Vote.is_independent_after(self, earlier: Vote) -> Bool {
  @first != earlier.first
    and @second != earlier.second
    and @meteor != earlier.meteor
    and @time - earlier.time >= min_spacing
}

// No two of the votes share a streak or a meteor, or come within 10 seconds of each other.
pub spec fn are_independent(votes: [Vote]) -> Bool {
  every j in 0..votes.size {
    every i in 0..j {
      votes[i].first != votes[j].first
        and votes[i].second != votes[j].second
        and votes[i].meteor != votes[j].meteor
        and votes[j].time - votes[i].time >= 10s
    }
  }
}

// The part has enough independent pairs of its own, which agree with its line and stand out.
pub spec fn is_earned(part: Part, votes: [Vote], limits: Limits) -> Bool {
  part.fit.support.size >= limits.min_pairs
    and part.fit.support.size > 2 * part.rival
    and are_independent(part.fit.support)
    and every vote in part.fit.support {
      votes.has(vote) and (vote.gap - part.fit.line.at(vote.time)).abs() <= limits.tolerance
    }
}

// Supposes that the clock didn't jump, so a correction has one part.
pub fn estimate(votes: [Vote], limits: Limits) -> Estimate {
  claim if result is :corrected(parts) { parts.size == 1 and is_earned(parts[0], votes, limits) }
  claim if result is :too_few(pairs) { pairs < limits.min_pairs }

  // The closest line may drop the very pair that the correction needs.
  band = fullest_band(votes, limits)
  closest = estimate_by(band, :closest, votes, limits)
  if closest is :corrected(..) { closest } else { estimate_by(band, :middle, votes, limits) }
}

inline fn estimate_by(
  band: ErrorLine,
  placing: Placing,
  votes: [Vote],
  limits: Limits,
) -> Estimate {
  best = fit_through(band, placing, votes, limits)
  pairs = best.support.size
  if pairs < limits.min_pairs { return :too_few(pairs) }

  part = Part { fit: best, rival: best.rival_among(votes, limits) }
  if part.stands_out() { :corrected([part]) } else { :unclear(pairs, part.rival) }
}

// On a crowded night, a few chance pairs always line up. The best line through the other votes
// shows how many. It also catches a jump among the votes.
pub fn Fit.rival_among(self, votes: [Vote], limits: Limits) -> Int {
  others = votes.filter(vote => not vote.agrees_with(@line, limits.tolerance))
  largest_group(others, limits).support.size
}

// The count is never less than a steady correction would have from the other votes alone.
pub proof fn rival_is_counted_in_full(fit: Fit, votes: List<Vote>, limits: Limits) {
  spec others = votes.filter(vote => not vote.agrees_with(fit.line, limits.tolerance))
  claim if fit.rival_among(votes, limits) returns rival
      and estimate(others, limits) returns :corrected([other]) {
    rival >= other.fit.support.size
  }
}

pub fn Part.stands_out(self) -> Bool { @fit.support.size > 2 * @rival }

// For when only the count matters, so that whichever placing keeps more pairs will do.
pub fn largest_group(votes: [Vote], limits: Limits) -> Fit {
  band = fullest_band(votes, limits)
  closest = fit_through(band, :closest, votes, limits)
  middle = fit_through(band, :middle, votes, limits)
  if middle.support.size > closest.support.size { middle } else { closest }
}

pub fn closest_fit(votes: [Vote], limits: Limits) -> Fit {
  fit_through(fullest_band(votes, limits), :closest, votes, limits)
}

fn fit_through(band: ErrorLine, placing: Placing, votes: [Vote], limits: Limits) -> Fit {
  claim are_independent(result.support)
  claim every vote in result.support {
    votes.has(vote) and vote.agrees_with(result.line, limits.tolerance)
  }

  var line = band
  if placing == :closest {
    // The band is only roughly placed, so the line is fitted again to the votes that it then takes
    // in.
    for _ in 0..2 {
      line = least_squares(support_for(line, votes, limits.tolerance), limits)
    }
  }

  Fit { line, support: support_for(line, votes, limits.tolerance) }
}

fn support_for(line: ErrorLine, votes: [Vote], tolerance: Duration) -> List<Vote> {
  claim are_independent(result)
  claim every vote in result { votes.has(vote) and vote.agrees_with(line, tolerance) }

  independent(votes.filter(vote => vote.agrees_with(line, tolerance)))
}

// Goes through the votes in order of time, and keeps each that's independent of those already kept.
fn independent(votes: [Vote]) -> List<Vote> {
  claim are_independent(result)
  claim every vote in result { votes.has(vote) }

  var kept = List<Vote>(), firsts = Set<Int>(), seconds = Set<Int>(), meteors = Set<Int>()
  for vote in votes.sorted_by(each => each.time) {
    invariant every each in kept {
      votes.has(each)
        and firsts.has(each.first)
        and seconds.has(each.second)
        and meteors.has(each.meteor)
        and each.time <= kept[kept.size - 1].time
    }

    if kept.last() is some(last) and vote.time - last.time < min_spacing { continue }
    if firsts.has(vote.first) or seconds.has(vote.second) or meteors.has(vote.meteor) { continue }
    kept.push(vote)
    firsts.add(vote.first)
    seconds.add(vote.second)
    meteors.add(vote.meteor)
  }

  kept
}

// A vote, and its gap in seconds once a trial drift is taken out.
data Levelled { seconds: F64, vote: Vote }

// Tries each drift, and slides a band that's two tolerances wide across the gaps. Returns the
// middle of the band that has the most independent votes. Of two with as many, the straighter wins.
fn fullest_band(votes: [Vote], limits: Limits) -> ErrorLine {
  start = votes.map(vote => vote.time).min() else return no_error
  end = votes.map(vote => vote.time).max() else return no_error
  tolerance = limits.tolerance.float_seconds()
  var best = no_error, most = 0, least_scatter = 0.0
  var levelled = votes.map(vote => Levelled { seconds: 0.0, vote })
  for drift in trial_drifts(end - start, limits) {
    for edit each in levelled {
      each.seconds =
        each.vote.gap.float_seconds() - drift * (each.vote.time - start).float_seconds()
    }

    levelled.sort_by(each => each.seconds)
    var past = 0, last_tried = -F64.infinity()
    for from, lowest in levelled {
      while past < levelled.size and levelled[past].seconds <= lowest.seconds + 2.0 * tolerance {
        past += 1
      }

      // Trying every band of a dense cluster would take quadratic time, and find little more.
      if past - from < most or lowest.seconds < last_tried + tolerance / 8.0 { continue }
      last_tried = lowest.seconds
      found = independent(levelled[from..past].map(each => each.vote))
      scatter = scatter_of(found, limits)
      if found.size > most or (found.size == most and scatter < least_scatter) {
        middle = (lowest.seconds + levelled[past - 1].seconds) / 2.0
        best = ErrorLine { time: start, offset_seconds: middle, drift }
        most = found.size
        least_scatter = scatter
      }
    }
  }

  best
}

// The sum of the squares of the votes' misses from the line that's closest to them.
pub fn scatter_of(votes: [Vote], limits: Limits) -> F64 {
  line = least_squares(votes, limits)
  votes.sum(vote => (vote.gap - line.at(vote.time)).float_seconds().powi(2))
}

// Returns drifts that differ by one tolerance over the span, gentlest first so that it wins a tie.
fn trial_drifts(span: Duration, limits: Limits) -> List<F64> {
  seconds = span.float_seconds()
  tolerance = limits.tolerance.float_seconds()

  // The error stays within `max_offset` either way, which bounds the work however long the span is.
  most_change = min(limits.steepest() * seconds, 2.0 * limits.max_offset.float_seconds())
  steps = (most_change / tolerance).round().to_int() else panic("the change is limited")
  var drifts: List<F64> = [0.0]
  for step in 1..=steps {
    drift = min(F64(step) * tolerance / seconds, limits.steepest())
    drifts.extend([drift, -drift])
  }

  drifts
}

// The closest line to the votes whose drift is within the limit.
fn least_squares(votes: [Vote], limits: Limits) -> ErrorLine {
  origin = (votes.first() else return no_error).time
  points = votes.map(vote => ((vote.time - origin).float_seconds(), vote.gap.float_seconds()))
  mean_time = points.sum(((time, _)) => time) / F64(points.size)
  mean_gap = points.sum(((_, gap)) => gap) / F64(points.size)
  spread = points.sum(((time, _)) => (time - mean_time).powi(2))
  rise = points.sum(((time, gap)) => (time - mean_time) * (gap - mean_gap))
  steepest = limits.steepest()
  drift = if spread > 0.0 { (rise / spread).clamp(-steepest, steepest) } else { 0.0 }
  ErrorLine { time: origin, offset_seconds: mean_gap - drift * mean_time, drift }
}
