import ./sky { Flight, cameras, dusk, east, place, west }
import ./streak { Sample }

fn path_of(first: Streak, second: Streak) -> Trajectory {
  :meteor(path) = solve(cameras, first, second) else panic("the streaks are one meteor")
  path
}

fn verdict_on(flight: Flight) -> Verdict { solve(cameras, flight.seen(west), flight.seen(east)) }

fn km_between(a: Place, b: Place) -> F64 { (a.position() - b.position()).length() }

fn between_heights(begin_km: F64, end_km: F64) -> Flight {
  Flight { begin: place(-34.0, 141.5, begin_km), end: place(-34.4, 141.5, end_km) }
}

test "a meteor's path and the clock's error are recovered, however wrong the clock is" {
  error = each(0s, 42s, -10m, 90m)
  flight = Flight {}
  path = path_of(flight.seen(west), flight.seen(east, error))
  expect km_between(path.begin, flight.begin) < 0.001 and km_between(path.end, flight.end) < 0.001
  expect path.speed_km_s.is_near(35.0, 0.001)
  expect (path.gap - error).abs() < 1ms and (path.start - dusk).abs() < 1ms
  backward = flight.begin.position() - flight.end.position()
  expect degrees_between(path.radiant.vector_at(dusk), backward) < 0.001
}

test "when each camera sees a part, the path is the whole, and the gap is still the clock's" {
  flight = Flight {}
  ((west_from, west_to), (east_from, east_to)) = each(
    ((0.3, 1.0), (0.0, 0.7)),
    ((0.0, 0.7), (0.3, 1.0)),
    ((0.0, 0.5), (0.1, 1.0)),
    ((0.0, 1.0), (0.4, 0.6)),
    ((0.4, 0.6), (0.0, 1.0)),
  )

  path = path_of(
    flight.seen(west, from: west_from, to: west_to),
    flight.seen(east, 7s, from: east_from, to: east_to),
  )

  expect km_between(path.begin, flight.begin) < 0.01 and km_between(path.end, flight.end) < 0.01
  expect path.speed_km_s.is_near(35.0, 0.01)
  expect (path.gap - 7s).abs() < 1ms and (path.start - dusk).abs() < 1ms
}

test "two points make a track" {
  whole = Flight {}.seen(west)
  ends = Streak("S", [whole.samples[0], whole.samples[8]])
  path = path_of(ends, Flight {}.seen(east, 7s, from: 0.3, to: 0.9))
  expect (path.gap - 7s).abs() < 1ms and path.speed_mismatch < 0.001
}

// The angle between two lines, whichever way they point.
fn acute_degrees(a: Vector, b: Vector) -> F64 {
  a.cross(b).length().atan2(a.dot(b).abs()).to_degrees()
}

// What README.md says of a flight at a meteor's height and speed. It's worked out from the true
// path, and not from the streaks.
fn true_rejection(flight: Flight) -> Rejection? {
  heading = flight.end.position() - flight.begin.position()
  views = [west, east].map(camera => {
    (flight.begin.position() - camera.position(), flight.end.position() - camera.position())
  })

  if views.any(((from, to)) => degrees_between(from, to) < 1.0) { return :no_plane }
  planes = acute_degrees(views[0].0.cross(heading), views[1].0.cross(heading))
  if planes < 10.0 { return :shallow(planes) }
  if views.flat_map(((from, to)) => [from, to]).any(sight => acute_degrees(sight, heading) < 5.0) {
    return :head_on
  }

  rise_km = flight.end.height_km - flight.begin.height_km
  if rise_km / heading.length() > 0.087 { :climbing } else { none }
}

test "any meteor is recovered, unless its true path is seen too shallowly or climbs" (
  north: i8,
  side: i8,
  turn: u8,
  reach: u8,
  drop: u8,
  fast: u8,
  error: i8,
) {
  begin = place(-34.2 + F64(north) / 128.0, 141.5 + F64(side) / 128.0, 105.0)
  heading = (F64(turn) * 1.41).to_radians()
  degrees = 0.3 - F64(reach) / 900.0
  end = place(
    begin.latitude + degrees * heading.cos(),
    begin.longitude + degrees * heading.sin(),
    80.0 + F64(drop) / 8.0,
  )

  flight = Flight { begin, end, speed_km_s: 11.0 + F64(fast) * 0.24 }
  match (
    solve(cameras, flight.seen(west), flight.seen(east, 1m * Int(error))),
    true_rejection(flight),
  ) {
    (:meteor(path), none) => {
      expect km_between(path.begin, begin) < 0.01 and km_between(path.end, end) < 0.01
      expect path.speed_km_s.is_near(flight.speed_km_s, 0.01)
    }
    (:rejected(:shallow(found)), some(:shallow(truth))) => expect found.is_near(truth, 1e-4)
    (verdict, truth) => expect verdict is :rejected(why) and truth == why
  }
}

test "a meteor that flies along the line between the stations is too shallow" {
  flight = Flight { begin: place(-34.0, 141.3, 100.0), end: place(-34.02, 141.7, 90.0) }
  expect verdict_on(flight) is :rejected(:shallow(degrees)) and degrees < 1.0
}

test "a meteor that falls between the stations is too shallow, though the poles are opposite" {
  flight = Flight { begin: place(-34.21, 141.5, 110.0), end: place(-34.21, 141.5, 80.0) }
  expect verdict_on(flight) is :rejected(:shallow(degrees)) and degrees < 5.0
}

test "the least angle is the user's to choose" {
  flight = Flight {}
  angle = path_of(flight.seen(west), flight.seen(east)).plane_angle
  expect angle.is_near(71.0, 1.0)  // The path passes 64 km from the middle of a 92 km baseline.
  strict = Cameras { ..cameras, min_angle: 75.0 }
  expect solve(strict, flight.seen(west), flight.seen(east)) == :rejected(:shallow(angle))
  just_enough = Cameras { ..cameras, min_angle: angle }
  expect solve(just_enough, flight.seen(west), flight.seen(east)) is :meteor(_)
}

test "two cameras in one place fix no path" {
  streak = Flight {}.seen(west)
  expect solve(Cameras { ..cameras, second: west }, streak, streak) is :rejected(:shallow(_))
}

test "a meteor that flies almost straight at a camera is too shallow" {
  flight = Flight { begin: place(-34.15, 141.0, 110.0), end: place(-34.15, 141.0, 60.0) }
  expect verdict_on(flight) == :rejected(:head_on)
}

// A dive that begins this many degrees from straight at the camera, and is then seen less head-on.
fn dive_at(camera: Place, degrees: F64) -> Flight {
  begin = Place { ..camera, height_km: 110.0 }
  north = place(camera.latitude + 90.0, camera.longitude, 0.0).up()
  heading = north.scale(degrees.to_radians().sin()) - camera.up().scale(degrees.to_radians().cos())
  Flight { begin, end: place_of(begin.position() + heading.scale(40.0)) }
}

fn played_backward(flight: Flight) -> Flight { Flight { begin: flight.end, end: flight.begin } }

test "neither camera may look within 5 degrees of along the path, from ahead or from behind" {
  camera = each(west, east)
  expect verdict_on(dive_at(camera, 4.95)) == :rejected(:head_on)
  expect verdict_on(dive_at(camera, 5.05)) is :meteor(_)
  expect verdict_on(played_backward(dive_at(camera, 4.95))) == :rejected(:head_on)
  expect verdict_on(played_backward(dive_at(camera, 5.05))) == :rejected(:climbing)
}

test "aircraft and satellites are at the wrong height" {
  expect verdict_on(Flight { ..between_heights(11.0, 11.0), speed_km_s: 0.25 })
      is :rejected(:height(km))
    and km.is_near(11.0, 0.01)
  expect verdict_on(Flight { ..between_heights(400.0, 400.0), speed_km_s: 7.6 })
    is :rejected(:height(_))
}

test "each limit on height and speed is where README.md says" {
  expect verdict_on(between_heights(159.0, 130.0)) is :meteor(_)
  expect verdict_on(between_heights(161.0, 130.0)) is :rejected(:height(_))
  expect verdict_on(between_heights(61.0, 16.0)) is :meteor(_)
  expect verdict_on(between_heights(59.0, 16.0)) is :rejected(:height(_))
  expect verdict_on(between_heights(61.0, 14.0)) is :rejected(:height(_))
  expect verdict_on(between_heights(100.0, 103.0)) is :meteor(_)
  expect verdict_on(between_heights(100.0, 105.0)) == :rejected(:climbing)
  expect verdict_on(between_heights(159.0, 161.0)) is :rejected(:height(km)) and km > 160.0
  expect verdict_on(Flight { speed_km_s: each(9.1, 79.0) }) is :meteor(_)
  expect verdict_on(Flight { speed_km_s: each(8.9, 81.0) }) is :rejected(:speed(_))
}

test "two meteors at the same moment aren't one" {
  flight = Flight {}
  first = flight.seen(west)
  reversed = Flight { begin: flight.end, end: flight.begin }
  expect solve(cameras, first, reversed.seen(east)) == :rejected(:opposite_ways)
  expect solve(cameras, reversed.seen(west), flight.seen(east)) == :rejected(:opposite_ways)
  expect solve(cameras, first, Flight { speed_km_s: 50.0 }.seen(east))
    == :rejected(:different_speeds)
  expect solve(cameras, flight.seen(west, to: 0.55), flight.seen(east, from: 0.45))
    == :rejected(:different_stretches)
  far_east = Flight { begin: place(-34.0, 143.5, 105.0), end: place(-34.25, 143.45, 80.0) }
  expect solve(cameras, first, far_east.seen(east)) == :rejected(:never_meet)
}

// Returns none if the streaks are one meteor.
fn rejection_of(first: Streak, second: Streak) -> Rejection? {
  if solve(cameras, first, second) is :rejected(why) { why } else { none }
}

test "the cameras have to share a third of the shorter track" {
  // The longer track is from 0.3 to 0.7 of the flight. The shorter covers 0.3, off either end.
  (shared, is_enough) = each((0.101, true), (0.099, false))
  from = each(shared, 0.7 - shared)
  why = if each(true, false) {
    rejection_of(
      Flight {}.seen(west, from: 0.3, to: 0.7),
      Flight {}.seen(east, from: from, to: from + 0.3),
    )
  } else {
    rejection_of(
      Flight {}.seen(west, from: from, to: from + 0.3),
      Flight {}.seen(east, from: 0.3, to: 0.7),
    )
  }

  expect if is_enough { why is none } else { why == :different_stretches }
}

test "the cameras' speeds have to be within 20% of the faster" {
  first = Flight { speed_km_s: 40.0 }.seen(west)
  expect rejection_of(first, Flight { speed_km_s: each(32.1, 49.9) }.seen(east)) is none
  expect rejection_of(first, Flight { speed_km_s: each(31.9, 50.1) }.seen(east))
    == :different_speeds
}

test "a path may climb by 5 degrees and no more" {
  // The flight is 45.2 km long, so that's a rise of 3.94 km.
  expect verdict_on(between_heights(100.0, 103.9)) is :meteor(_)
  expect verdict_on(between_heights(100.0, 104.0)) == :rejected(:climbing)
}

test "sight lines can't meet behind a camera" {
  // Each camera looks along the horizon, and one of them looks away from the meteor.
  low = Flight { begin: place(-44.0, 141.5, 105.0), end: place(-44.0, 141.5, 85.0) }
  (first, second) = (low.seen(west), low.seen(east))
  loose = Cameras { ..cameras, min_angle: 1.0 }
  expect solve(loose, first, second) is :meteor(_)
  expect solve(loose, first, behind(second)) == :rejected(:never_meet)
  expect solve(loose, behind(first), second) == :rejected(:never_meet)
}

fn behind(streak: Streak) -> Streak {
  Streak(streak.name, streak.samples.map(each => Sample {
    ..each,
    direction: each.direction.scale(-1.0),
  }))
}

test "sight lines can't meet through the ground" {
  far = Cameras { ..cameras, second: place(-34.2, 162.0, 0.0) }
  expect solve(far, Flight {}.seen(west), Flight {}.seen(far.second)) == :rejected(:never_meet)
}

test "a streak with no plane can't be checked" {
  expect solve(cameras, Flight {}.seen(west), Flight {}.seen(east, to: 0.01))
    == :rejected(:no_plane)
}
