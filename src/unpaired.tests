import ./sky { Flight, cameras, dusk, east, place, usual, west }
import ./streak { Sample }

// The reasons for the western station's leftovers, and then the eastern's.
fn reasons(firsts: List<Streak>, seconds: List<Streak>) -> (List<Reason>, List<Reason>) {
  found = pairing.pair(cameras, firsts, seconds, usual)
  first = Station { name: "West", place: west, streaks: firsts }
  second = Station { name: "East", place: east, streaks: seconds }
  (
    list(:first, first, found, usual.tolerance).map(each => each.reason),
    list(:second, second, found, usual.tolerance).map(each => each.reason),
  )
}

fn reason_alone(streak: Streak) -> Reason { reasons([streak], []).0[0] }

test "a streak with no partner is judged by its looks" {
  expect reason_alone(Flight {}.seen(west)) == :alone
  expect reason_alone(Flight {}.seen(west, to: 0.01)) == :too_short
  expect reason_alone(Streak("flash", [Flight {}.seen(west).samples[0]])) == :too_short
  looking_down = Flight {}.seen(place(-34.2, 141.0, 200.0))
  expect reason_alone(looking_down) == :below_horizon

  airliner = Flight {
    begin: place(-34.1, 141.0, 11.0),
    end: place(-34.1, 141.01, 11.0),
    speed_km_s: 0.25,
  }

  expect reason_alone(airliner.seen(west)) == :aircraft
  landing = Flight {
    begin: place(-34.2, 141.0, 1.0),
    end: place(-34.21, 141.0, 0.9),
    speed_km_s: 0.08,
  }

  expect reason_alone(landing.seen(west)) == :aircraft

  expect reason_alone(Flight { speed_km_s: 300.0 }.seen(west)) == :insect
  var samples = copy Flight {}.seen(west).samples
  samples[4] = Sample { ..samples[4], direction: turned(samples[4].direction) }
  expect reason_alone(Streak("moth", samples)) == :insect
}

fn turned(direction: earth.Vector) -> earth.Vector { earth.turned_east(direction, 0.05) }

test "a paired streak isn't listed, and its double is" {
  flight = Flight {}
  expect reasons([flight.seen(west)], [flight.seen(east), flight.seen(east, 100ms)])
    == ([], [:partner_taken(0)])
}

test "a chance coincidence names the other streak, and the test that it failed" {
  later = Flight { start: dusk + 1h, speed_km_s: 60.0 }
  expect reasons([Flight {}.seen(west), Flight { start: dusk + 1h }.seen(west)], [later.seen(east)])
    == ([:alone, :rejected(0, :different_speeds)], [:rejected(1, :different_speeds)])
}

test "a shallow view is a likelier reason than a coincidence" {
  along = Flight { begin: place(-34.0, 141.3, 100.0), end: place(-34.02, 141.7, 90.0) }
  (firsts, _) = reasons([along.seen(west)], [Flight {}.seen(east), along.seen(east)])
  expect firsts is [:rejected(1, :shallow(_))]
}

test "a pair that's only kept apart by the clock says so" {
  (firsts, seconds) = reasons([Flight {}.seen(west)], [Flight {}.seen(east, 42s)])
  expect firsts is [:clock_unknown(0, gap)] and (gap - 42s).abs() < 1ms
  expect seconds == firsts

  (near, _) = reasons([Flight {}.seen(west)], [Flight {}.seen(east, 800ms)])
  expect near is [:mistimed(0, miss)] and (miss - 800ms).abs() < 1ms
}

test "once the clock is corrected, a match at another gap is no excuse" {
  flights = List.filled_by(4, i => Flight { start: dusk + 1h * i })
  seconds = List.filled_by(4, i => flights[i].seen(east, if i < 3 { 42s } else { 99s }))
  expect reasons(flights.map(flight => flight.seen(west)), seconds) == ([:alone], [:alone])
}
