import ./sky { Flight, cameras, dusk, east, place, west }

fn path_of(first: Streak, second: Streak) -> Trajectory {
  :meteor(path) = solve(cameras, first, second) else panic("the streaks are one meteor")
  path
}

fn verdict_on(flight: Flight) -> Verdict { solve(cameras, flight.seen(west), flight.seen(east)) }

fn km_between(a: Place, b: Place) -> F64 { (a.position() - b.position()).length() }

fn between_heights(begin_km: F64, end_km: F64) -> Flight {
  Flight { begin: place(-34.0, 141.5, begin_km), end: place(-34.4, 141.5, end_km) }
}

test "a meteor's path and the clock's error are recovered, however wrong the clock is" {
  error = each(0s, 42s, -10m, 90m)
  flight = Flight {}
  path = path_of(flight.seen(west), flight.seen(east, error))
  expect km_between(path.begin, flight.begin) < 0.001 and km_between(path.end, flight.end) < 0.001
  expect path.speed_km_s.is_near(35.0, 0.001)
  expect (path.gap - error).abs() < 1ms and (path.start - dusk).abs() < 1ms
  backward = flight.begin.position() - flight.end.position()
  expect degrees_between(path.radiant.vector_at(dusk), backward) < 0.001
}

test "when each camera sees a part, the path is the whole, and the gap is still the clock's" {
  flight = Flight {}
  path = path_of(flight.seen(west, from: 0.3), flight.seen(east, 7s, to: 0.7))
  expect km_between(path.begin, flight.begin) < 0.01 and km_between(path.end, flight.end) < 0.01
  expect path.speed_km_s.is_near(35.0, 0.01)
  expect (path.gap - 7s).abs() < 1ms and (path.start - dusk).abs() < 1ms
}

test "any meteor is recovered, or else its view is shallow" (
  north: i8,
  side: i8,
  turn: u8,
  fast: u8,
) {
  begin = place(-34.2 + F64(north) / 128.0, 141.5 + F64(side) / 128.0, 105.0)
  heading = (F64(turn) * 1.41).to_radians()
  end = place(begin.latitude + 0.3 * heading.cos(), begin.longitude + 0.3 * heading.sin(), 85.0)
  flight = Flight { begin, end, speed_km_s: 11.0 + F64(fast) * 0.24 }
  match verdict_on(flight) {
    :meteor(path) => {
      expect km_between(path.begin, begin) < 0.01 and km_between(path.end, end) < 0.01
      expect path.speed_km_s.is_near(flight.speed_km_s, 0.01)
    }
    :rejected(why) => expect why is :shallow(_) | :head_on | :no_plane
  }
}

test "a meteor that flies along the line between the stations is too shallow" {
  flight = Flight { begin: place(-34.0, 141.3, 100.0), end: place(-34.02, 141.7, 90.0) }
  expect verdict_on(flight) is :rejected(:shallow(degrees)) and degrees < 1.0
}

test "the least angle is the user's to choose" {
  flight = Flight {}
  angle = path_of(flight.seen(west), flight.seen(east)).plane_angle
  expect angle.is_near(71.0, 1.0)  // The path passes 64 km from the middle of a 92 km baseline.
  strict = Cameras { ..cameras, min_angle: 75.0 }
  expect solve(strict, flight.seen(west), flight.seen(east)) == :rejected(:shallow(angle))
}

test "two cameras in one place fix no path" {
  streak = Flight {}.seen(west)
  expect solve(Cameras { ..cameras, second: west }, streak, streak) is :rejected(:shallow(_))
}

test "a meteor that flies almost straight at a camera is too shallow" {
  flight = Flight { begin: place(-34.15, 141.0, 110.0), end: place(-34.15, 141.0, 60.0) }
  expect verdict_on(flight) == :rejected(:head_on)
}

test "aircraft and satellites are at the wrong height" {
  expect verdict_on(Flight { ..between_heights(11.0, 11.0), speed_km_s: 0.25 })
      is :rejected(:height(km))
    and km.is_near(11.0, 0.01)
  expect verdict_on(Flight { ..between_heights(400.0, 400.0), speed_km_s: 7.6 })
    is :rejected(:height(_))
}

test "each limit on height and speed is where README.md says" {
  expect verdict_on(between_heights(159.0, 130.0)) is :meteor(_)
  expect verdict_on(between_heights(161.0, 130.0)) is :rejected(:height(_))
  expect verdict_on(between_heights(61.0, 16.0)) is :meteor(_)
  expect verdict_on(between_heights(59.0, 16.0)) is :rejected(:height(_))
  expect verdict_on(between_heights(61.0, 14.0)) is :rejected(:height(_))
  expect verdict_on(between_heights(100.0, 103.0)) is :meteor(_)
  expect verdict_on(between_heights(100.0, 105.0)) == :rejected(:climbing)
  expect verdict_on(Flight { speed_km_s: each(9.1, 79.0) }) is :meteor(_)
  expect verdict_on(Flight { speed_km_s: each(8.9, 81.0) }) is :rejected(:speed(_))
}

test "two meteors at the same moment aren't one" {
  flight = Flight {}
  first = flight.seen(west)
  reversed = Flight { begin: flight.end, end: flight.begin }
  expect solve(cameras, first, reversed.seen(east)) == :rejected(:opposite_ways)
  expect solve(cameras, first, Flight { speed_km_s: 50.0 }.seen(east))
    == :rejected(:different_speeds)
  expect solve(cameras, flight.seen(west, to: 0.55), flight.seen(east, from: 0.45))
    == :rejected(:different_stretches)
  far_east = Flight { begin: place(-34.0, 143.5, 105.0), end: place(-34.25, 143.45, 80.0) }
  expect solve(cameras, first, far_east.seen(east)) == :rejected(:never_meet)
}

test "sight lines can't meet through the ground" {
  far = Cameras { ..cameras, second: place(-34.2, 162.0, 0.0) }
  expect solve(far, Flight {}.seen(west), Flight {}.seen(far.second)) == :rejected(:never_meet)
}

test "a streak with no plane can't be checked" {
  expect solve(cameras, Flight {}.seen(west), Flight {}.seen(east, to: 0.01))
    == :rejected(:no_plane)
}
