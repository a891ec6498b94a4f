import vectors { vec3 }
import ./earth { Place }

// A streak through these longitudes and latitudes of the sky, at 25 frames a second.
fn through(points: [(F64, F64)]) -> Streak {
  var samples = List<Sample>()
  for frame, (longitude, latitude) in points {
    direction = Place { latitude, longitude, height_km: 0.0 }.up()
    samples.push(Sample { time: Moment.epoch() + 40ms * frame, direction })
  }

  Streak("S", samples)
}

fn pole_of(points: [(F64, F64)]) -> Vector {
  :straight(pole) = through(points).shape else panic("the streak is straight")
  pole
}

test "a streak knows its times and its length" {
  streak = through([(0.0, 0.0), (3.0, 0.0), (6.0, 0.0)])
  expect streak.duration() == 80ms and streak.middle() == Moment.epoch() + 40ms
  expect streak.arc_degrees().is_near(6.0, 1e-9)
}

test "two points make a plane" {
  expect degrees_between(pole_of([(10.0, 0.0), (15.0, 0.0)]), vec3(0.0, 0.0, 1.0)) < 1e-9
}

test "the plane is fitted to every point, and not just the ends" {
  // The ends alone would tilt the plane by 1.4 degrees.
  points = [(0.0, 0.05), (1.0, -0.1), (2.0, 0.0), (3.0, 0.1), (4.0, -0.05)]
  expect degrees_between(pole_of(points), vec3(0.0, 0.0, 1.0)) < 0.01
}

test "a flash, or a streak of under a degree, is too short" {
  expect through([(5.0, 5.0)]).shape is :too_short
  expect through([(5.0, 0.0), (5.0, 0.0)]).shape is :too_short
  expect through([(5.0, 0.0), (5.99, 0.0)]).shape is :too_short
  expect through([(5.0, 0.0), (6.01, 0.0)]).shape is :straight(_)
}

test "a streak that bends, turns back or ends where it began is crooked" {
  expect through([(0.0, 0.0), (3.0, 0.6), (6.0, 0.0)]).shape is :crooked
  expect through([(0.0, 0.0), (4.0, 0.0), (3.0, 0.0), (6.0, 0.0)]).shape is :crooked
  expect through([(0.0, 0.0), (-2.0, 0.0), (6.0, 0.0)]).shape is :crooked
  expect through([(0.0, 0.0), (3.0, 0.0), (0.0, 0.0)]).shape is :crooked
}
