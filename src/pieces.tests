import vectors { vec3 }
import ./earth { Vector }
import ./sky { Flight, cameras, dusk, east, west }

const speed_km_s = 10.0
const heading = (Flight {}.end.position() - Flight {}.begin.position()).normalize_or_zero()
const sideways = heading.cross(Flight {}.begin.up()).normalize_or_zero()

// Where the usual meteor would be at `time` after dusk, if it flew slowly.
fn position_after(time: Duration) -> Vector {
  Flight {}.begin.position() + heading.scale(speed_km_s * time.float_seconds())
}

fn path_of(flight: Flight, gap: Duration = 0s) -> Trajectory {
  :meteor(path) = trajectory.solve(cameras, flight.seen(west), flight.seen(east, gap))
    else panic("both cameras see it well")
  path
}

// One second of that flight, from `time` after dusk, moved by `shift`.
fn piece(time: Duration, shift: Vector = vec3(0.0, 0.0, 0.0), gap: Duration = 0s) -> Trajectory {
  path_of(
    Flight {
      start: dusk + time,
      begin: earth.place_of(position_after(time) + shift),
      end: earth.place_of(position_after(time + 1s) + shift),
      speed_km_s,
    },
    gap,
  )
}

test "a piece begins no more than 2 s after the one above ends" {
  expect first_pieces([piece(0s), piece(each(1s, 2990ms))]) == [none, 0]
  expect first_pieces([piece(0s), piece(3010ms)]) == [none, none]
}

test "a piece may begin before the one above ends, or even begins" {
  expect first_pieces([piece(0s), piece(each(500ms, 0s, -500ms))]) == [none, 0]
}

test "a piece begins within 3 km of where the one above would be by then" {
  way = each(heading, sideways, heading.cross(sideways)).scale(each(1.0, -1.0))
  time = each(500ms, 2500ms)
  expect first_pieces([piece(0s), piece(time, way.scale(2.95))]) == [none, 0]
  expect first_pieces([piece(0s), piece(time, way.scale(3.05))]) == [none, none]
}

test "it's the speed and the direction of the one above that count" {
  fragment = path_of(Flight {
    start: dusk + 2s,
    begin: earth.place_of(position_after(2s)),
    end: earth.place_of(position_after(3s) + sideways.scale(5.0)),
    speed_km_s: 30.0,
  })

  expect first_pieces([piece(0s), fragment]) == [none, 0]
}

test "a piece of a piece names the meteor's first pair" {
  expect first_pieces([piece(0s), piece(2s), piece(4s)]) == [none, 0, 0]
}

test "of two meteors that would do, a piece names the one that's listed first" {
  beside = sideways.scale(4.0)
  between = sideways.scale(2.5)
  expect first_pieces([piece(0s), piece(0s, beside), piece(2s, between)]) == [none, none, 0]

  // The last is too late for the first meteor's first pair, and only fits its second.
  expect first_pieces([piece(0s), piece(1500ms, beside), piece(2s), piece(4s, between)])
    == [none, none, 0, 0]
}

test "before the clock is known, only pieces that could agree on a gap are one meteor" {
  way = each(1, -1)
  expect meteor_numbers([piece(0s), piece(2s, gap: 990ms * way), piece(4s)], sky.usual) == [0, 0, 0]
  expect meteor_numbers([piece(0s), piece(2s, gap: 1010ms * way), piece(4s)], sky.usual)
    == [0, 1, 2]
}

test "a piece is numbered with its meteor, though one that ended sooner is listed between them" {
  other = piece(-500ms, sideways.scale(9.0))
  expect meteor_numbers([piece(0s), other, piece(2990ms)], sky.usual) == [0, 1, 0]
  expect meteor_numbers([piece(0s), other, piece(3010ms)], sky.usual) == [0, 1, 2]
}
