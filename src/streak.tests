import vectors { vec3 }
import ./earth { Place }

// A streak through these longitudes and latitudes of the sky, at 25 frames a second.
fn through(points: [(F64, F64)]) -> Streak {
  var samples = List<Sample>()
  for frame, (longitude, latitude) in points {
    direction = Place { latitude, longitude, height_km: 0.0 }.up()
    samples.push(Sample { time: Moment.epoch() + 40ms * frame, direction })
  }

  Streak("S", samples)
}

fn pole_of(points: [(F64, F64)]) -> Vector {
  :straight(pole) = through(points).shape else panic("the streak is straight")
  pole
}

test "a streak knows its times and its length" {
  streak = through([(0.0, 0.0), (3.0, 0.0), (6.0, 0.0)])
  expect streak.duration() == 80ms and streak.middle() == Moment.epoch() + 40ms
  expect streak.arc_degrees().is_near(6.0, 1e-9)
}

test "two points make a plane" {
  expect degrees_between(pole_of([(10.0, 0.0), (15.0, 0.0)]), vec3(0.0, 0.0, 1.0)) < 1e-9
}

test "the plane is fitted to every point, and not just the ends" {
  // The ends alone would tilt the plane by 1.4 degrees.
  points = [(0.0, 0.05), (1.0, -0.1), (2.0, 0.0), (3.0, 0.1), (4.0, -0.05)]
  expect degrees_between(pole_of(points), vec3(0.0, 0.0, 1.0)) < 0.01
}

test "the plane of a streak that crosses most of the sky is fitted too" {
  // The offsets cancel around the equator, since the outer directions add up to the middle one.
  points = [(0.0, 0.2), (60.0, -0.2), (120.0, 0.2)]
  expect degrees_between(pole_of(points), vec3(0.0, 0.0, 1.0)) < 0.001
}

test "a flash, or a streak of under a degree, is too short" {
  expect through([(5.0, 5.0)]).shape is :too_short
  expect through([(5.0, 0.0), (5.0, 0.0)]).shape is :too_short
  expect through([(5.0, 0.0), (5.99, 0.0)]).shape is :too_short
  expect through([(5.0, 0.0), (6.01, 0.0)]).shape is :straight(_)
}

test "a streak that bends, turns back or ends where it began is crooked" {
  expect through([(0.0, 0.0), (3.0, 0.6), (6.0, 0.0)]).shape is :crooked
  expect through([(0.0, 0.0), (4.0, 0.0), (3.0, 0.0), (6.0, 0.0)]).shape is :crooked
  expect through([(0.0, 0.0), (-2.0, 0.0), (6.0, 0.0)]).shape is :crooked
  expect through([(0.0, 0.0), (3.0, 0.0), (0.0, 0.0)]).shape is :crooked
}

// A streak of this many degrees, whose points are all `stray` degrees off the plane that fits best.
fn bowed(length: F64, stray: F64) -> Streak {
  through([(0.0, stray), (length / 3.0, -stray), (length * 2.0 / 3.0, -stray), (length, stray)])
}

test "a streak may stray from its plane by 0.1 degrees plus 0.5% of its length" {
  (length, limit) = each((2.0, 0.11), (20.0, 0.2))
  expect bowed(length, limit * 0.98).shape is :straight(_)
  expect bowed(length, limit * 1.02).shape is :crooked
}

test "a streak may step back by half a degree from the furthest that it has been" {
  expect through([(0.0, 0.0), (4.0, 0.0), (3.51, 0.0), (6.0, 0.0)]).shape is :straight(_)
  expect through([(0.0, 0.0), (4.0, 0.0), (3.49, 0.0), (6.0, 0.0)]).shape is :crooked
  expect through([(0.0, 0.0), (4.0, 0.0), (3.7, 0.0), (3.4, 0.0), (6.0, 0.0)]).shape is :crooked
  expect through([(0.0, 0.0), (-0.49, 0.0), (6.0, 0.0)]).shape is :straight(_)
  expect through([(0.0, 0.0), (-0.51, 0.0), (6.0, 0.0)]).shape is :crooked
}
