// Gives a likely reason for each streak that's in no meteor. Nothing here affects the pairing.
import ./clock { Vote }
import ./earth
import ./pairing { Pairing }
import ./station { Station }
import ./streak { Streak }
import ./trajectory { Rejection, Verdict }

pub type Side = first | second

// A partner is a position among the other station's streaks.
pub type Reason =
  | partner_taken(partner: Int)
  | partner_named(partner: Int)
  | below_horizon
  | aircraft
  | insect
  | too_short
  | rejected(partner: Int, why: Rejection)
  | mistimed(partner: Int, miss: Duration)
  | clock_unknown(partner: Int, gap: Duration)
  | alone

// A streak is given the first of these that applies to it. One that passed every test is a meteor
// however it looks. Otherwise its own looks say more than whatever the other camera happened to
// see, and the rest go by how near the two came to being a meteor. A chance pair often looks
// head-on, but seldom has the same plane.
table rank(reason: Reason) -> Int {
  :partner_taken(_) or :partner_named(_) => 1
  :below_horizon                         => 2
  :aircraft                              => 3
  :too_short or :insect                  => 4
  :mistimed(..)                          => 5
  :rejected(_, :shallow(_))              => 6
  :clock_unknown(..)                     => 7
  :rejected(_, :head_on)                 => 8
  :rejected(..)                          => 9
  :alone                                 => 10
}

// Of two with the same rank, it's the first.
fn likelier(one: Reason, other: Reason) -> Reason {
  if rank(other) < rank(one) { other } else { one }
}

pub data Unpaired { streak: Int, reason: Reason }

// No meteor crosses the sky faster: it's 80 km/s, seen from 60 km.
const max_meteor_degrees_per_second = 77.0

// Returns this side's item, and then the other's.
fn Side.own_first(self, first: Int, second: Int) -> (Int, Int) {
  match self {
    :first => (first, second)
    :second => (second, first)
  }
}

// Whether the two positions are this side's streak, and the other's partner.
spec fn are_pair(side: Side, streak: Int, partner: Int, first: Int, second: Int) -> Bool {
  if side == :first {
    streak == first and partner == second
  } else {
    streak == second and partner == first
  }
}

// The two streaks were seen together, and pass the geometry and the timing.
spec fn pass_every_test(
  side: Side,
  streak: Int,
  partner: Int,
  found: Pairing,
  tolerance: Duration,
) -> Bool {
  any each in found.candidates {
    are_pair(side, streak, partner, each.first, each.second)
      and each.verdict is :meteor(path)
      and pairing.timing_miss(path, found.clock) <= tolerance
  }
}

spec fn is_paired_by_hand(side: Side, partner: Int, found: Pairing) -> Bool {
  any pair in found.pairs {
    pair.is_by_hand and partner == if side == :first { pair.second } else { pair.first }
  }
}

// What a reason says about the other camera is so.
spec fn is_borne_out(
  reason: Reason,
  side: Side,
  streak: Int,
  found: Pairing,
  tolerance: Duration,
) -> Bool {
  match reason {
    :partner_taken(partner) => pass_every_test(side, streak, partner, found, tolerance)
      and not is_paired_by_hand(side, partner, found)
    :partner_named(partner) => pass_every_test(side, streak, partner, found, tolerance)
      and is_paired_by_hand(side, partner, found)
    :mistimed(partner, miss) => miss > tolerance and any each in found.candidates {
      are_pair(side, streak, partner, each.first, each.second)
        and each.verdict is :meteor(path)
        and pairing.timing_miss(path, found.clock) == miss
    }
    :rejected(partner, why) => any each in found.candidates {
      are_pair(side, streak, partner, each.first, each.second)
        and each.verdict is :rejected(failed)
        and identical(failed, why)
    }
    :clock_unknown(partner, gap) => any vote in unsettled_votes(found) {
      are_pair(side, streak, partner, vote.first, vote.second) and vote.gap == gap
    }
    :alone => every each in found.candidates {
      streak != if side == :first { each.first } else { each.second }
    }
    :below_horizon | :aircraft | :insect | :too_short => true
  }
}

pub fn list(side: Side, station: Station, found: Pairing, tolerance: Duration) -> List<Unpaired> {
  // Each streak is listed once if it's in no meteor, and otherwise not at all.
  claim every i in 0..station.streaks.size {
    result.count(each => each.streak == i) == if is_paired(side, i, found) { 0 } else { 1 }
  }

  claim every each in result {
    is_borne_out(each.reason, side, each.streak, found, tolerance)
  }

  clues = clues_by_streak(side, found, tolerance)
  var unpaired = List<Unpaired>()
  for i, streak in station.streaks {
    invariant every k in 0..station.streaks.size {
      unpaired.count(each => each.streak == k)
        == if k < i and not is_paired(side, k, found) { 1 } else { 0 }
    }

    if is_paired(side, i, found) { continue }
    errors = if side == :second { found.clock.errors_at_reading(streak.start()) } else { [0s] }
    ups = errors.map(error => earth.turned_east(station.place.up(), -earth.turn_in(error)))
    clue = clues.get(i) else :alone
    looks = appearance(streak, ups, clue) else clue
    unpaired.push(Unpaired { streak: i, reason: likelier(clue, looks) })
  }

  unpaired
}

// The times when a station's "one camera only" streaks begin.
pub fn lone_starts(station: Station, unpaired: [Unpaired]) -> List<Moment> {
  unpaired.filter(each => each.reason is :alone).map(each => station.streaks[each.streak].start())
}

fn is_paired(side: Side, streak: Int, found: Pairing) -> Bool {
  claim result == any pair in found.pairs {
    streak == if side == :first { pair.first } else { pair.second }
  }

  found.pairs.any(pair => side.own_first(pair.first, pair.second).0 == streak)
}

// Returns none for a streak that looks like a meteor. `ups` has the zenith by each error that the
// clock may have had.
fn appearance(streak: Streak, ups: [earth.Vector], clue: Reason) -> Reason? {
  claim result is none | some(:below_horizon | :aircraft | :insect | :too_short)

  if ups.all(up => streak.samples.all(sample => earth.is_below_horizon(sample.direction, up))) {
    return :below_horizon
  }

  duration = streak.duration()
  pace = if duration > 0s { streak.arc_degrees() / duration.float_seconds() } else { 0.0 }
  if is_aircraft(duration, pace, clue) { return :aircraft }
  match streak.shape {
    :too_short => :too_short
    :crooked => :insect
    :straight(_) => if pace > max_meteor_degrees_per_second { :insect } else { none }
  }
}

// `pace` is in degrees a second. However slow it looks, a streak that only the clock keeps from its
// partner has a path that's too high and fast for an aircraft.
fn is_aircraft(duration: Duration, pace: F64, clue: Reason) -> Bool {
  (duration >= 10s or (duration >= 3s and pace < 2.0))
    and clue is not :mistimed(..) | :clock_unknown(..)
}

// A streak's clue is the likeliest reason that the other camera's streaks give for it.
fn clues_by_streak(side: Side, found: Pairing, tolerance: Duration) -> Map<Int, Reason> {
  claim every streak, clue in result { is_borne_out(clue, side, streak, found, tolerance) }
  claim every each in found.candidates {
    result.has(if side == :first { each.first } else { each.second })
  }

  var clues = Map<Int, Reason>()
  for candidate in found.candidates {
    (own, partner) = side.own_first(candidate.first, candidate.second)
    keep_best(edit clues, own, clue_from(candidate.verdict, side, partner, found, tolerance))
  }

  for vote in unsettled_votes(found).sorted_by(each => each.gap.abs()) {
    (own, partner) = side.own_first(vote.first, vote.second)
    keep_best(edit clues, own, :clock_unknown(partner, vote.gap))
  }

  clues
}

// The pairs that may be real at a gap that wasn't corrected for.
fn unsettled_votes(found: Pairing) -> List<Vote> {
  claim every vote in result {
    if found.clock is :corrected(..) {
      any group in found.left_out { group.support.has(vote) }
    } else {
      found.votes.has(vote)
    }
  }

  if found.clock is not :corrected(..) { return found.votes }
  found.left_out.flat_map(group => group.support)
}

fn clue_from(
  verdict: Verdict,
  side: Side,
  partner: Int,
  found: Pairing,
  tolerance: Duration,
) -> Reason {
  match verdict {
    :meteor(path) => {
      miss = pairing.timing_miss(path, found.clock)
      if miss > tolerance { return :mistimed(partner, miss) }
      is_named = found.pairs.any(
        pair => pair.is_by_hand and side.own_first(pair.first, pair.second).1 == partner
      )
      if is_named { :partner_named(partner) } else { :partner_taken(partner) }
    }
    :rejected(why) => :rejected(partner, why)
  }
}

fn keep_best(edit clues: Map<Int, Reason>, streak: Int, clue: Reason) {
  edit best = clues.get_or_insert(streak, clue)
  best = likelier(best, clue)
}
