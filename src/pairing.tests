import ./pieces
import ./sky { Flight, cameras, dusk, east, place, usual, west }

fn pairing_of(firsts: [Streak], seconds: [Streak]) -> Pairing {
  pair_streaks(cameras, firsts, seconds, usual)
}

fn pairs_of(firsts: [Streak], seconds: [Streak]) -> List<(Int, Int)> {
  pairing_of(firsts, seconds).pairs.map(pair => (Int(pair.first), Int(pair.second)))
}

fn hourly(count: Int) -> List<Flight> {
  List.filled_by(count, i => Flight { start: dusk + 1h * i })
}

test "meteors are paired across a clock that's off and drifting" {
  flights = hourly(5)
  offset = each(-9m, 0s, 42s)
  firsts = flights.map(flight => flight.seen(west))
  seconds = flights.map(flight => flight.seen(east, offset + (flight.start - dusk) / 3600))
  expect pairs_of(firsts, seconds) == [(0, 0), (1, 1), (2, 2), (3, 3), (4, 4)]
  expect pairing_of(firsts, seconds).clock.errors_at(dusk + 4h) is [error]
    and (error - offset - 4s).abs() < 1ms
}

test "with too few pairs, the clocks are used as they are" {
  flights = hourly(2)
  firsts = flights.map(flight => flight.seen(west))
  expect pairs_of(firsts, flights.map(flight => flight.seen(east, 42s))).is_empty()
  expect pairs_of(firsts, flights.map(flight => flight.seen(east, 510ms))).is_empty()
  expect pairs_of(firsts, flights.map(flight => flight.seen(east, 490ms))) == [(0, 0), (1, 1)]
}

test "an error beyond the largest offset isn't looked for" {
  flights = hourly(3)
  firsts = flights.map(flight => flight.seen(west))
  seconds = flights.map(flight => flight.seen(east, 20m))
  expect pairing_of(firsts, seconds).clock == :too_few(0)
  expect pair_streaks(cameras, firsts, seconds, Limits { ..usual, max_offset: 21m }).pairs.size == 3
}

test "a gap votes only if it's within the largest offset, even if the streaks overlap" {
  // The streaks last a second, so they come within the offset of each other either way.
  sign = each(1, -1)
  firsts = hourly(3).map(flight => flight.seen(west))
  within = pairing_of(firsts, hourly(3).map(flight => flight.seen(east, (10m - 10ms) * sign)))
  expect within.clock is :corrected(..) and within.pairs.size == 3
  beyond = pairing_of(firsts, hourly(3).map(flight => flight.seen(east, (10m + 10ms) * sign)))
  expect beyond.votes.is_empty() and beyond.pairs.is_empty()
}

test "a vote has its own streaks, its time by the first clock, and its gap" {
  flights = hourly(3)
  votes = pairing_of(flights.map(flight => flight.seen(west)), [flights[2].seen(east, 42s)]).votes
  expect votes is [Vote { first: 2, second: 0, meteor: _, time, gap }]
    and (time - flights[2].start).abs() < 1ms
    and (gap - 42s).abs() < 1ms
}

test "a vote needs speeds within 10% of the faster" {
  first = Flight { speed_km_s: 40.0 }.seen(west)
  expect pairing_of([first], [Flight { speed_km_s: each(36.1, 44.3) }.seen(east)]).votes.size == 1
  expect pairing_of([first], [Flight { speed_km_s: each(35.9, 44.6) }.seen(east)]).votes.is_empty()
}

test "one meteor that's recorded many times doesn't correct the clock" {
  flights = List.filled_by(9, i => Flight { start: dusk + 1s * i })
  found = pairing_of(
    flights.map(flight => flight.seen(west)),
    flights.map(flight => flight.seen(east, 42s)),
  )

  expect found.clock == :too_few(1) and found.pairs.is_empty()
}

// How the eastern camera recorded a piece. Only a plain one votes for the night's gap, but all that
// aren't mistimed are listed, and so join the pieces on either side.
table Piece        | error: Duration | speed_km_s: F64 {
  plain            | 42s             | 10.0
  too_fast_to_vote | 42s             | 11.7
  beyond_the_limit | 42300ms         | 10.0
  mistimed         | 40s             | 10.0
}

test "a part has one pair for each listed meteor that votes, whatever pieces it's in" (
  kinds: [Piece?; 8],
  is_recorded_twice: Bool,
) {
  var firsts = hourly(9).map(flight => flight.seen(west))
  var seconds = hourly(9).map(flight => flight.seen(east, 42s))

  // It lasts 41 s, so each piece begins over 5 s after the last, and 1 s after that one ends.
  grazer = Flight {
    start: dusk + 9h,
    begin: place(-32.4, 141.5, 130.0),
    end: place(-36.0, 141.5, 70.0),
    speed_km_s: 10.0,
  }

  for i, kind in kinds {
    piece = kind else continue
    (from, to) = (F64(i) / 8.0, F64(i) / 8.0 + 0.1)
    first = grazer.seen(west, from: from, to: to)
    view = Flight { ..grazer, speed_km_s: piece.speed_km_s }
    late = first.middle() - view.seen(east, from: from, to: to).middle()
    second = Flight { ..view, start: view.start + late }.seen(east, piece.error, from: from, to: to)
    firsts.push(first)
    seconds.grow_by(if is_recorded_twice { 2 } else { 1 }, second)
  }

  limits = Limits { ..usual, max_offset: 42100ms, max_drift: 0.0, min_pairs: 9 }
  found = pair_streaks(cameras, firsts, seconds, limits)
  :corrected([part]) = found.clock else panic("nine meteors correct the clock")
  first_pieces = pieces.first_pieces(found.pairs.map(pair => pair.path))
  var voters = List<Size>(), counted = List<Size>()
  for i, pair in found.pairs {
    whole = first_pieces[i] else i
    if found.votes.any(vote => vote.first == pair.first) { voters.push_unique(whole) }
    if part.fit.support.any(vote => vote.first == pair.first) { counted.push(whole) }
  }

  expect counted == voters
}

test "a gap that recurs without geometry to back it corrects nothing and pairs nothing" {
  flights = hourly(8)
  gap = each(0s, 42s)
  found = pairing_of(
    flights.map(flight => flight.seen(west)),
    flights.map(flight => Flight { ..flight, speed_km_s: 60.0 }.seen(east, gap)),
  )

  expect found.clock == :too_few(0) and found.pairs.is_empty()
}

test "speeds that only roughly agree make a pair, but don't vote on the clock" {
  flights = hourly(4)
  found = pairing_of(
    flights.map(flight => flight.seen(west)),
    flights.map(flight => Flight { ..flight, speed_km_s: 41.0 }.seen(east)),
  )

  expect found.clock == :too_few(0) and found.pairs.size == 4
}

test "of two streaks that would fit, the closer gets the meteor" {
  flight = Flight {}
  worse = each(flight.seen(east, -300ms), Flight { speed_km_s: 38.0 }.seen(east))
  expect pairs_of([flight.seen(west)], [worse, flight.seen(east)]) == [(0, 1)]
}

test "a miss in timing and one in speed are each weighed as a share of its limit" {
  // The speed is out by 10%, which is half of its limit, as 250 ms is.
  slower = Flight { start: dusk - 60ms, speed_km_s: 31.5 }.seen(east)
  expect pairs_of([Flight {}.seen(west)], [slower, Flight {}.seen(east, 230ms)]) == [(0, 1)]
  expect pairs_of([Flight {}.seen(west)], [Flight {}.seen(east, 270ms), slower]) == [(0, 1)]
}

test "a brief meteor is paired though the clocks keep its streaks from overlapping" {
  brief = Flight { end: place(-34.05, 141.49, 100.0), speed_km_s: 70.0 }
  expect brief.seen(west).duration() < 110ms
  expect pairs_of([brief.seen(west)], [brief.seen(east, each(-490ms, 490ms))]) == [(0, 0)]
}

test "a meteor is paired though one camera caught it over a tolerance after the other" {
  slow = Flight { speed_km_s: 15.0 }
  expect pairs_of([slow.seen(west, from: 0.6)], [slow.seen(east)]) == [(0, 0)]
  expect pairs_of([slow.seen(west)], [slow.seen(east, from: 0.6)]) == [(0, 0)]
}

test "a streak that was recorded twice makes one meteor" {
  first = Flight {}.seen(west)
  second = Flight {}.seen(east)
  expect pairs_of([first, first], [second]) == [(0, 0)]
  expect pairs_of([first], [second, second]) == [(0, 0)]
}

test "two meteors of one shower at one moment each find their own partner" {
  one = Flight {}
  other = Flight { begin: place(-34.0, 141.55, 105.0), end: place(-34.25, 141.5, 80.0) }
  expect pairs_of([one.seen(west), other.seen(west)], [other.seen(east), one.seen(east)])
    == [(0, 1), (1, 0)]
}

test "meteors are listed in the order of their first streaks, however well each fits" {
  flights = hourly(3)
  errors = each([300ms, 0s, -400ms], [0s, 400ms, -300ms], [400ms, -300ms, 0s])
  seconds = List.filled_by(3, i => flights[2 - i].seen(east, errors[i]))
  expect pairs_of(flights.map(flight => flight.seen(west)), seconds) == [(0, 2), (1, 1), (2, 0)]
}

test "a station with no streaks shares no meteors" {
  expect pairs_of([], [Flight {}.seen(east)]).is_empty()
  expect pairs_of([Flight {}.seen(west)], []).is_empty()
}

// Six meteors an hour apart, with the eastern clock set back by 42 s after the third. Each camera
// also recorded some more streaks, which come after those in its list.
fn pairs_across_jump(firsts: List<Streak>, seconds: List<Streak>) -> List<(Int, Int)> {
  flights = hourly(6)
  pairs_of(
    flights.map(flight => flight.seen(west)) + firsts,
    List.filled_by(6, i => flights[i].seen(east, if i < 3 { 42s } else { 0s })) + seconds,
  )
}

// The eastern camera's view of a meteor, which is near enough in speed to pair but not to vote.
fn too_fast_to_vote(flight: Flight, error: Duration) -> Streak {
  Flight { ..flight, start: flight.start + 80ms, speed_km_s: 41.0 }.seen(east, error)
}

test "a line pairs streaks all through its reach, and nowhere else" {
  minutes = each(-30, 1, 119, 121, 179, 181, 299, 330)
  (error, is_in_reach) = each((42s, minutes < 180), (0s, minutes > 120))
  flight = Flight { start: dusk + 1m * minutes }
  pairs = pairs_across_jump([flight.seen(west)], [too_fast_to_vote(flight, error)])
  expect pairs.has((6, 6)) == is_in_reach and pairs.size == if is_in_reach { 7 } else { 6 }
}

test "between two parts, a streak that either line would pair goes to the closer partner" {
  flight = Flight { start: dusk + 150m }
  (closer, further) = each((42s + 100ms, 300ms), (100ms, 42s + 300ms))
  seconds = [too_fast_to_vote(flight, further), too_fast_to_vote(flight, closer)]
  expect pairs_across_jump([flight.seen(west)], seconds)[6..] == [(6, 7)]
}

test "a streak at a time that the clock showed twice is in just one meteor" {
  // The eastern streak fits the earlier meteor by the old line, and the later by the new one.
  earlier = Flight { start: dusk + 150m }
  later = Flight { start: earlier.start + 42s }
  second = each(earlier.seen(east, 42s), too_fast_to_vote(earlier, 42s))
  pairs = pairs_across_jump([earlier.seen(west), later.seen(west)], [second])
  expect pairs.size == 7 and pairs.count(((_, partner)) => partner == 6) == 1
}

fn pairing_by_hand(firsts: [Streak], seconds: [Streak], first: Size, second: Size) -> Pairing {
  :meteor(path) =
    solve_at_any_gap(cameras, firsts[first], seconds[second]) else panic("they have a path")
  pair_streaks(cameras, firsts, seconds, usual, [Pair { first, second, path, is_by_hand: true }])
}

fn Pairing.marked_pairs(self) -> List<(Int, Int, Bool)> {
  @pairs.map(pair => (Int(pair.first), Int(pair.second), pair.is_by_hand))
}

test "a named pair takes its usual place, whether or not the clock would have paired it" {
  flights = hourly(3)
  errors = [0s, each(0s, 2s, -1h), 0s]
  seconds = List.filled_by(3, i => flights[i].seen(east, errors[i]))
  expect pairing_by_hand(flights.map(flight => flight.seen(west)), seconds, 1, 1).marked_pairs()
    == [(0, 0, false), (1, 1, true), (2, 2, false)]
}

test "a named pair beats closer partners, which are then free to pair with others" {
  firsts = [Flight {}.seen(west), Flight { start: dusk + 300ms }.seen(west)]
  seconds = [Flight {}.seen(east), Flight {}.seen(east, 300ms)]
  expect pairs_of(firsts, seconds) == [(0, 0), (1, 1)]
  expect pairing_by_hand(firsts, seconds, 0, 1).marked_pairs() == [(0, 1, true), (1, 0, false)]
}

test "a correction stands even if a named pair takes a streak that it rests on" {
  flights = hourly(3)
  firsts = flights.map(flight => flight.seen(west))
  seconds = flights.map(flight => flight.seen(east, 42s)) + [flights[2].seen(east, 30m)]
  found = pairing_by_hand(firsts, seconds, 2, 3)
  expect found.marked_pairs() == [(0, 0, false), (1, 1, false), (2, 3, true)]
  expect found.clock is :corrected(..) and found.clock == pairing_of(firsts, seconds).clock
}
