// What a correction of the second clock is, what it has to rest on, and how to look up its error at
// a given time. To find one, start with `jumps.follow`.
import ./limits { Limits }

// Two streaks, by their positions in their stations, that would be one meteor if the second clock
// was `gap` ahead when the first read `time`. Pieces of one meteor have the same number in
// `meteor`.
pub data Vote { first: Int, second: Int, meteor: Int, time: Moment, gap: Duration }

// How far ahead the second clock is. `drift` is in seconds a second.
pub data ErrorLine { time: Moment, offset_seconds: F64, drift: F64 }

// A line, and independent votes that agree with it, in order of time.
pub data Fit { line: ErrorLine, support: List<Vote> }

// The correction from one jump of the clock to the next. `rival` is the most independent pairs in
// its reach that agree on some other line.
pub data Part { fit: Fit, rival: Int }

// The parts are in order of time.
pub type Estimate =
  | corrected(parts: List<Part>)
  | too_few(pairs: Int)
  | unclear(pairs: Int, rival: Int)

// Streaks that are closer than this may be pieces of one event, such as a meteor that broke up.
const min_spacing = 10s

// `time` goes by the first clock.
pub fn ErrorLine.at(self, time: Moment) -> Duration {
  Duration.from_float_seconds(@offset_seconds + @drift * (time - @time).float_seconds())
    else panic("the offset and the drift are limited")
}

// The same error, at the moment when the second clock read `reading`.
fn ErrorLine.at_reading(self, reading: Moment) -> Duration {
  Duration.from_float_seconds(@at(reading).float_seconds() / (1.0 + @drift))
    else panic("the drift is limited")
}

// A part reaches from the previous part's last pair to the next part's first, leaving out both.
pub fn is_in_reach(time: Moment, parts: [Part], index: Int) -> Bool {
  (index == 0 or parts[index - 1].fit.end() < time)
    and (index == parts.size - 1 or time < parts[index + 1].fit.start())
}

// The errors that pairing allows for. Between two parts there are two, since nobody knows just when
// the clock jumped. With no correction, the clocks are taken as they are.
pub fn Estimate.errors_at(self, time: Moment) -> List<Duration> {
  claim if self is not :corrected(..) { result == [0s] }
  claim if self is :corrected(parts) {
    every error in result {
      any i in 0..parts.size {
        is_in_reach(time, parts, i) and error == parts[i].fit.line.at(time)
      }
    }
  }

  claim if self is :corrected(parts) {
    every i in 0..parts.size {
      if is_in_reach(time, parts, i) { result.has(parts[i].fit.line.at(time)) }
    }
  }

  :corrected(parts) = self else return [0s]
  var errors = List<Duration>()
  for i, part in parts {
    if is_in_reach(time, parts, i) { errors.push(part.fit.line.at(time)) }
  }

  errors
}

// The errors that the second clock may have had when it read `reading`.
pub fn Estimate.errors_at_reading(self, reading: Moment) -> List<Duration> {
  :corrected(parts) = self else return [0s]
  errors = parts.map(part => part.fit.line.at_reading(reading))
  var possible = List<Duration>()
  for i, error in errors {
    if is_in_reach(reading - error, parts, i) { possible.push(error) }
  }

  // A clock that jumped forward skipped some readings, and no part has a better claim to those.
  if possible.is_empty() { errors } else { possible }
}

// The times of a fit's first and last pairs.
pub fn Fit.start(self) -> Moment { @support[0].time }
pub fn Fit.end(self) -> Moment { @support[@support.size - 1].time }

// The larger of the errors at those two times, whether ahead or behind.
pub fn Fit.largest_error(self) -> Duration { max(@line.at(@start()).abs(), @line.at(@end()).abs()) }

// How much the second clock gained between this fit's pairs and the next's, measured midway.
pub fn Fit.jump_to(self, next: Fit) -> Duration {
  midway = @end() + (next.start() - @end()) / 2
  next.line.at(midway) - @line.at(midway)
}

pub fn Vote.agrees_with(self, line: ErrorLine, tolerance: Duration) -> Bool {
  (@gap - line.at(@time)).abs() <= tolerance
}

pub fn Vote.is_independent_after(self, earlier: Vote) -> Bool {
  @first != earlier.first
    and @second != earlier.second
    and @meteor != earlier.meteor
    and @time - earlier.time >= min_spacing
}

// No two of the votes share a streak or a meteor, or come within 10 seconds of each other.
pub spec fn are_independent(votes: [Vote]) -> Bool {
  every j in 0..votes.size {
    every i in 0..j {
      votes[i].first != votes[j].first
        and votes[i].second != votes[j].second
        and votes[i].meteor != votes[j].meteor
        and votes[j].time - votes[i].time >= 10s
    }
  }
}

// The part has enough independent pairs of its own, which agree with its line and stand out.
pub spec fn is_earned(part: Part, votes: [Vote], limits: Limits) -> Bool {
  part.fit.support.size >= limits.min_pairs
    and part.fit.support.size > 2 * part.rival
    and are_independent(part.fit.support)
    and every vote in part.fit.support {
      votes.has(vote) and (vote.gap - part.fit.line.at(vote.time)).abs() <= limits.tolerance
    }
}

pub fn Part.stands_out(self) -> Bool { @fit.support.size > 2 * @rival }

// Goes through the votes in order of time, and keeps each that's independent of those already kept.
pub fn independent(votes: [Vote]) -> List<Vote> {
  claim are_independent(result)
  claim every vote in result { votes.has(vote) }

  var kept = List<Vote>(), firsts = Set<Int>(), seconds = Set<Int>(), meteors = Set<Int>()
  for vote in votes.sorted_by(each => each.time) {
    invariant every each in kept {
      votes.has(each)
        and firsts.has(each.first)
        and seconds.has(each.second)
        and meteors.has(each.meteor)
        and each.time <= kept[kept.size - 1].time
    }

    if kept.last() is some(last) and vote.time - last.time < min_spacing { continue }
    if firsts.has(vote.first) or seconds.has(vote.second) or meteors.has(vote.meteor) { continue }
    kept.push(vote)
    firsts.add(vote.first)
    seconds.add(vote.second)
    meteors.add(vote.meteor)
  }

  kept
}
