// One detection by one camera, and what its shape alone says about it.
import ./earth { Vector, degrees_between }

// A sight line. Both fields go by the station's own clock, so the direction is turned about the
// Earth's axis by as much as that clock is wrong.
pub data Sample { time: Moment, direction: Vector }

pub type Samples = List<Sample> where it.size > 0

// A straight flight stays in one plane through the camera. `pole` is that plane's unit normal.
pub type Shape = straight(pole: Vector) | too_short | crooked

pub type Streak {
  pub readonly name: Text,
  pub readonly samples: Samples,
  pub readonly shape: Shape,
}

// A shorter streak doesn't fix its plane.
const min_arc_degrees = 1.0

// A straight streak may stray from its plane by this much, as a root mean square, for noise, and by
// a share of its length, for lens distortion.
const noise_degrees = 0.1
const distortion_share = 0.005

// A fireball's centre jumps about as it flares, but a step back that's longer than this is a turn.
const max_step_back_degrees = 0.5

// The samples have to be in order of time.
pub fn Streak.new(take name: Text, take samples: Samples) -> Streak {
  require every i in 1..samples.size { samples[i - 1].time < samples[i].time }

  shape = shape_of(samples)
  Streak { name, samples, shape }
}

pub fn Streak.start(self) -> Moment { @samples[0].time }
pub fn Streak.end(self) -> Moment { @samples[@samples.size - 1].time }
pub fn Streak.duration(self) -> Duration { @end() - @start() }
pub fn Streak.middle(self) -> Moment { @start() + @duration() / 2 }

// The angle from the first sight line to the last.
pub fn Streak.arc_degrees(self) -> F64 {
  degrees_between(@samples[0].direction, @samples[@samples.size - 1].direction)
}

// The same streak, if it was really seen at `time`. Its sight lines were worked out for its own
// clock's date, and the Earth's axis moves among the stars over the years. They stay turned about
// that axis by the clock's error.
pub fn Streak.precessed_to(self, time: Moment) -> Streak {
  error = @middle() - time
  Streak(@name, @samples.map(sample => {
    sight = earth.sky_direction_of(sample.direction, sample.time).vector_at(sample.time - error)
    Sample { ..sample, direction: earth.turned_east(sight, -earth.turn_in(error)) }
  }))
}

fn shape_of(samples: Samples) -> Shape {
  first = samples[0].direction
  if samples.all(sample => degrees_between(first, sample.direction) < min_arc_degrees) {
    return :too_short
  }

  pole = fitted_pole(samples) else return :crooked
  arc = degrees_between(first, samples[samples.size - 1].direction)
  is_flat = wobble_degrees(samples, pole) <= noise_degrees + distortion_share * arc
  if is_flat and not turns_back(samples, pole) { :straight(pole) } else { :crooked }
}

// Starts from the plane through the streak's ends, and tilts it to the least squares fit. The
// streak runs anticlockwise around the pole. Returns none if the ends don't make a plane.
fn fitted_pole(samples: Samples) -> Vector? {
  first = samples[0].direction
  rough = try first.cross(samples[samples.size - 1].direction).normalize()
  ahead = rough.cross(first)

  var xx = 0.0, xy = 0.0, yy = 0.0, xz = 0.0, yz = 0.0
  for sample in samples {
    x = sample.direction.dot(first)
    y = sample.direction.dot(ahead)
    z = sample.direction.dot(rough)
    xx += x * x
    xy += x * y
    yy += y * y
    xz += x * z
    yz += y * z
  }

  tilt = first.scale(xz * yy - yz * xy) + ahead.scale(yz * xx - xz * xy)
  (rough.scale(xx * yy - xy * xy) - tilt).normalize()
}

fn wobble_degrees(samples: Samples, pole: Vector) -> F64 {
  squares = samples.sum(sample => sample.direction.dot(pole).powi(2))
  (squares / F64(samples.size)).sqrt().asin().to_degrees()
}

fn turns_back(samples: Samples, pole: Vector) -> Bool {
  first = samples[0].direction
  ahead = pole.cross(first)
  var furthest = 0.0
  for sample in samples {
    along = sample.direction.dot(ahead).atan2(sample.direction.dot(first)).to_degrees()
    if along < furthest - max_step_back_degrees { return true }
    furthest = max(furthest, along)
  }

  false
}
