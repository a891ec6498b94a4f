import ./earth { Place }
import ./limits { Limits }
import ./sky { Flight, cameras, dusk, east, place, usual, west }
import ./streak { Sample }

// The reasons for the western station's leftovers, and then the eastern's.
fn reasons(
  firsts: List<Streak>,
  seconds: List<Streak>,
  limits: Limits = usual,
) -> (List<Reason>, List<Reason>) {
  found = pairing.pair_streaks(cameras, firsts, seconds, limits)
  first = Station { name: "West", place: west, streaks: firsts }
  second = Station { name: "East", place: east, streaks: seconds }
  (
    list(:first, first, found, limits.tolerance).map(each => each.reason),
    list(:second, second, found, limits.tolerance).map(each => each.reason),
  )
}

fn reason_alone(streak: Streak) -> Reason { reasons([streak], []).0[0] }

test "a streak with no partner is judged by its looks" {
  expect reason_alone(Flight {}.seen(west)) == :alone
  expect reason_alone(Flight {}.seen(west, to: 0.01)) == :too_short
  expect reason_alone(Streak("flash", [Flight {}.seen(west).samples[0]])) == :too_short
  looking_down = Flight {}.seen(place(-34.2, 141.0, 200.0))
  expect reason_alone(looking_down) == :below_horizon

  airliner = Flight {
    begin: place(-34.1, 141.0, 11.0),
    end: place(-34.1, 141.01, 11.0),
    speed_km_s: 0.25,
  }

  expect reason_alone(airliner.seen(west)) == :aircraft
  landing = Flight {
    begin: place(-34.2, 141.0, 1.0),
    end: place(-34.21, 141.0, 0.9),
    speed_km_s: 0.08,
  }

  expect reason_alone(landing.seen(west)) == :aircraft

  expect reason_alone(Flight { speed_km_s: 300.0 }.seen(west)) == :insect
  var samples = copy Flight {}.seen(west).samples
  samples[4] = Sample { ..samples[4], direction: turned(samples[4].direction) }
  expect reason_alone(Streak("moth", samples)) == :insect
}

fn turned(direction: earth.Vector) -> earth.Vector { earth.turned_east(direction, 0.05) }

// A straight streak that moves from `azimuth` and `altitude` toward the zenith, all in degrees.
data Glide {
  start: Moment = dusk,
  azimuth: F64 = 90.0,
  altitude: F64 = 20.0,
  rise: F64 = 10.0,
  duration: Duration = 1s,
}

fn Glide.seen(self, camera: Place, clock_error: Duration = 0s) -> Streak {
  north = place(camera.latitude + 90.0, camera.longitude, 0.0).up()
  level = north.scale(@azimuth.to_radians().cos())
    + north.cross(camera.up()).scale(@azimuth.to_radians().sin())
  Streak("G", List.filled_by(3, step => {
    altitude = (@altitude + @rise * F64(step) / 2.0).to_radians()
    sight = level.scale(altitude.cos()) + camera.up().scale(altitude.sin())
    Sample {
      time: @start + @duration * step / 2 + clock_error,
      direction: earth.turned_east(sight, -earth.turn_in(clock_error)),
    }
  }))
}

fn reason_for(duration: Duration, degrees: F64) -> Reason {
  reason_alone(Glide { duration, rise: degrees }.seen(west))
}

test "an aircraft lasts 10 s, or 3 s at under 2 degrees a second, and an insect beats 77" {
  expect reason_for(10s, 60.0) == :aircraft
  expect reason_for(9990ms, 60.0) == :alone
  expect reason_for(3s, 5.97) == :aircraft
  expect reason_for(3s, 6.03) == :alone
  expect reason_for(2990ms, 1.5) == :alone
  expect reason_for(500ms, 38.4) == :alone
  expect reason_for(500ms, 38.6) == :insect
}

test "a streak is below the horizon if all of it is 3 degrees down" {
  expect reason_alone(Glide { altitude: -13.05 }.seen(west)) == :below_horizon
  expect reason_alone(Glide { altitude: -12.95 }.seen(west)) == :alone
}

test "of a streak's looks, the horizon comes first, then aircraft, and then its shape" {
  expect reason_alone(Glide { altitude: -20.0, duration: 20s }.seen(west)) == :below_horizon
  expect reason_for(20s, 0.5) == :aircraft
  expect reason_for(2ms, 0.5) == :too_short
}

test "only the second station's horizon is turned by the clock's error" {
  error = each(-5h, 5h)

  // The speeds differ, so that no other gap gets a vote.
  flights = List.filled_by(3, i => Flight { start: dusk + 1h * i, speed_km_s: 20.0 * F64(i + 1) })
  glides = [
    Glide { start: dusk + 3h, azimuth: 90.0, altitude: -12.8 },
    Glide { start: dusk + 4h, azimuth: 90.0, altitude: -13.2 },
    Glide { start: dusk + 5h, azimuth: 270.0, altitude: -12.8 },
    Glide { start: dusk + 6h, azimuth: 270.0, altitude: -13.2 },
  ]

  // The second station's glides come a minute after the first's, so that none is a coincidence.
  (firsts, seconds) = reasons(
    flights.map(flight => flight.seen(west)) + glides.map(glide => glide.seen(west)),
    flights.map(flight => flight.seen(east, error))
      + glides.map(glide => Glide { ..glide, start: glide.start + 1m }.seen(east, error)),
    Limits { ..usual, max_offset: 5h + 10m },
  )

  expect firsts == [:alone, :below_horizon, :alone, :below_horizon] and seconds == firsts
}

test "the horizon goes by the error when the streak was seen, and not when its clock said" {
  // This clock gains 10 minutes, or 2.5 degrees of sky, in the 10 hours that it's ahead by.
  flights = List.filled_by(3, i => Flight { start: dusk + 1h * i, speed_km_s: 20.0 * F64(i + 1) })
  (altitude, reason) = each((-12.8, Reason.alone), (-13.2, :below_horizon))
  glide = Glide { start: dusk + 3h, azimuth: each(90.0, 270.0), altitude }
  expect reasons(
    flights.map(flight => flight.seen(west)),
    flights.map(flight => flight.seen(east, 10h + (flight.start - dusk) / 60))
      + [glide.seen(east, 10h + 3m)],
    Limits { ..usual, max_offset: 11h, max_drift: 60.0 },
  ) == ([], [reason])
}

// Three meteors with the eastern clock `error` ahead, and three more after it was set right at some
// time from 2 to 8 hours after dusk. The speeds differ, so that no other gap gets a vote.
fn reasons_across_jump(
  error: Duration,
  firsts: List<Streak>,
  seconds: List<Streak>,
) -> (List<Reason>, List<Reason>) {
  flights = List.filled_by(6, i => {
    Flight { start: dusk + 1h * (i + 5 * (i / 3)), speed_km_s: 13.0 * (1.4).powi(i) }
  })

  reasons(
    flights.map(flight => flight.seen(west)) + firsts,
    List.filled_by(6, i => flights[i].seen(east, if i < 3 { error } else { 0s })) + seconds,
    Limits { ..usual, max_offset: error + 10m },
  )
}

test "a streak is alone only if the other camera recorded nothing by any line that reaches it" {
  minutes = each(30, 300, 510)
  (error, is_in_reach) = each((42s, minutes < 480), (0s, minutes > 120))
  flight = Flight { start: dusk + 1m * minutes }
  other = Flight { ..flight, speed_km_s: 60.0 }.seen(east, error)
  reason: Reason = if is_in_reach { :rejected(6, :different_speeds) } else { :alone }
  expect reasons_across_jump(42s, [flight.seen(west)], [other]) == ([reason], [reason])
}

test "the horizon goes by a streak's own part, and by both lines between two parts" {
  (after_dusk, error) = each((30m, 1h), (5h, 1h), (5h, 0s), (9h + 30m, 0s))
  azimuth = each(90.0, 270.0)
  (altitude, reason) = each((-12.8, Reason.alone), (-40.0, :below_horizon))
  glide = Glide { start: dusk + after_dusk, azimuth, altitude }
  expect reasons_across_jump(1h, [], [glide.seen(east, error)]).1 == [reason]
  if after_dusk != 5h {
    just_below = Glide { ..glide, altitude: -13.2 }
    expect reasons_across_jump(1h, [], [just_below.seen(east, error)]).1 == [:below_horizon]
  }
}

test "a paired streak isn't listed, and its double is" {
  flight = Flight {}
  expect reasons([flight.seen(west)], [flight.seen(east), flight.seen(east, 100ms)])
    == ([], [:partner_taken(0)])
}

test "a double is a duplicate, even if it nearly fits an earlier streak too" {
  firsts = [Flight {}.seen(west, -800ms), Flight {}.seen(west)]
  expect reasons(firsts, [Flight {}.seen(east), Flight {}.seen(east, 100ms)]).1
    == [:partner_taken(1)]
}

test "a chance coincidence names the other streak, and the test that it failed" {
  later = Flight { start: dusk + 1h, speed_km_s: 60.0 }
  expect reasons([Flight {}.seen(west), Flight { start: dusk + 1h }.seen(west)], [later.seen(east)])
    == ([:alone, :rejected(0, :different_speeds)], [:rejected(1, :different_speeds)])
}

test "a shallow view is a likelier reason than a coincidence" {
  along = Flight { begin: place(-34.0, 141.3, 100.0), end: place(-34.02, 141.7, 90.0) }
  (firsts, _) = reasons([along.seen(west)], [Flight {}.seen(east), along.seen(east)])
  expect firsts is [:rejected(1, :shallow(_))]
}

test "a pair that's only kept apart by the clock says so" {
  (firsts, seconds) = reasons([Flight {}.seen(west)], [Flight {}.seen(east, 42s)])
  expect firsts is [:clock_unknown(0, gap)] and (gap - 42s).abs() < 1ms
  expect seconds == firsts

  (near, _) = reasons([Flight {}.seen(west)], [Flight {}.seen(east, 800ms)])
  expect near is [:mistimed(0, miss)] and (miss - 800ms).abs() < 1ms
}

test "once the clock is corrected, a match at another gap is no excuse" {
  flights = List.filled_by(4, i => Flight { start: dusk + 1h * i })
  seconds = List.filled_by(4, i => flights[i].seen(east, if i < 3 { 42s } else { 99s }))
  expect reasons(flights.map(flight => flight.seen(west)), seconds) == ([:alone], [:alone])
}

// Five meteors at 42 s, and then two at 99 s. The eastern camera also recorded `extra`.
fn reasons_after_jump(extra: List<Streak>) -> List<Reason> {
  flights = List.filled_by(7, i => Flight { start: dusk + 1h * i })
  seconds = List.filled_by(7, i => flights[i].seen(east, if i < 5 { 42s } else { 99s }))
  reasons(flights.map(flight => flight.seen(west)), seconds + extra).0
}

test "a streak in a thin stretch is given its group's partner and gap, and not the smallest" {
  found = reasons_after_jump([Flight { start: dusk + 5h }.seen(east, 5s)])
  expect found is [:clock_unknown(5, gap), :clock_unknown(6, _)] and (gap - 99s).abs() < 1ms
}

test "in a thin stretch, a shallow view still comes before the clock, and a coincidence after" {
  flight = Flight { start: dusk + 5h }
  expect reasons_after_jump([flight.seen(west, 42s)])[0] is :rejected(7, :shallow(_))
  expect reasons_after_jump([Flight { ..flight, speed_km_s: 60.0 }.seen(east, 42s)])[0]
    is :clock_unknown(5, _)
}

test "a pair whose streak is in a meteor isn't part of a thin stretch's group" {
  // This is near enough in speed to be paired, but not to vote and so lengthen the part.
  partner = Flight { start: dusk + 5h, speed_km_s: 41.0 }.seen(east, 42s)
  expect reasons_after_jump([partner]) == [:alone]
}

test "of several gaps that would fit, the smallest is given" {
  seconds = [-99s, 42s, 60s].map(error => Flight {}.seen(east, error))
  expect reasons([Flight {}.seen(west)], seconds).0 is [:clock_unknown(1, _)]
}

test "a streak that passed every test is a duplicate however long it lasts, but a mistimed one isn't" {
  slow = Flight { end: place(-34.9, 141.45, 80.0), speed_km_s: 10.0 }
  expect reasons(
    [slow.seen(west)],
    [slow.seen(east), slow.seen(east, 100ms), slow.seen(east, 1s)],
  ).1 is [:partner_taken(0), :mistimed(0, _)]
}

// What the other camera may have recorded beside a meteor, in the order of NOTES.md.
type Other = mistimed | shallow | at_another_gap | head_on | coincidence

test "of two things that the other camera saw, the likelier reason is given" {
  flight = Flight {}
  (one, other) = (each(Other.all), each(Other.all))
  seconds = [one, other].map(kind => match kind {
    :mistimed => flight.seen(east, 800ms)
    :shallow => flight.seen(west)
    :at_another_gap => flight.seen(east, 42s)
    :head_on =>
      Flight { end: Place { ..west, height_km: 2.0 }, speed_km_s: 100.0 }.seen(east, to: 0.3)
    :coincidence => Flight { speed_km_s: 60.0 }.seen(east)
  })

  [reason] = reasons([flight.seen(west)], seconds).0 else panic("one streak has one reason")
  (partner, likelier) = if Int(other) < Int(one) { (1, other) } else { (0, one) }
  expect match likelier {
    :mistimed => reason is :mistimed(named, _) and named == partner
    :shallow => reason is :rejected(named, :shallow(_)) and named == partner
    :at_another_gap => reason is :clock_unknown(named, _) and named == partner
    :head_on => reason == :rejected(partner, :head_on)
    :coincidence => reason == :rejected(partner, :different_speeds)
  }
}

// One lasts over 10 s, and the other is so far off that it creeps for over 3 s.
const like_aircraft = [
  Flight { end: place(-34.9, 141.45, 80.0), speed_km_s: 10.0 },
  Flight { begin: place(-31.2, 141.5, 105.0), end: place(-31.2, 141.5, 70.0), speed_km_s: 10.0 },
]

test "a meteor that only the clock keeps from its partner is never called an aircraft" (
  tenths: i8,
) {
  error = 600ms * (if tenths < 0 { -1 } else { 1 }) + 100ms * Int(tenths)
  for flight in like_aircraft {
    expect reason_alone(flight.seen(west)) == :aircraft
    (firsts, seconds) = reasons([flight.seen(west)], [flight.seen(east, error)])
    expect firsts is [:mistimed(0, _) | :clock_unknown(0, _)] and seconds == firsts
  }
}

test "a meteor in a thin stretch is never called an aircraft" {
  slow = each(like_aircraft)
  flights =
    List.filled_by(7, i => Flight { ..if i < 5 { Flight {} } else { slow }, start: dusk + 1h * i })
  seconds = List.filled_by(7, i => flights[i].seen(east, if i < 5 { 42s } else { 99s }))
  expect reasons(flights.map(flight => flight.seen(west)), seconds).0
    is [:clock_unknown(5, _), :clock_unknown(6, _)]
}

test "an aircraft still comes before a coincidence, or a shallow view that comes before the clock" {
  flight = each(like_aircraft)
  expect reasons([flight.seen(west)], [Flight { ..flight, speed_km_s: 60.0 }.seen(east)]).0
    == [:aircraft]
  expect reasons([flight.seen(west)], [flight.seen(west), flight.seen(east, 42s)]).0 == [:aircraft]
}
