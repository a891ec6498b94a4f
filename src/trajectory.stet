// Decides by geometry whether two streaks can be one meteor. Each streak lies in a plane through
// its camera, and a shared meteor flew along the line where the planes cross. Almost any two planes
// cross somewhere, so the evidence is in what each camera says happened along that line.
import ./earth { Place, SkyDirection, Vector, degrees_between, place_of, turned_east }
import ./streak { Streak }

pub type Degrees = F64 where 1.0 <= it <= 90.0, "must be from 1 to 90 degrees"

// Where the cameras stand, and the least angle between their planes that's trusted.
pub data Cameras { first: Place, second: Place, min_angle: Degrees }

// The flight of a meteor. Only `solve` makes one. Its times go by the first station's clock.
pub type Trajectory {
  pub readonly start: Moment,
  pub readonly duration: Duration,
  pub readonly begin: Place,
  pub readonly end: Place,
  pub readonly speed_km_s: F64,
  // The unit vector that it flew along, and the point among the stars that it came from.
  pub readonly heading: Vector,
  pub readonly radiant: SkyDirection,
  pub readonly plane_angle: F64,
  // How much later the second clock read than the first, as the meteor passed the same point.
  pub readonly gap: Duration,
  // How far apart the cameras' speeds are, as a share of the larger.
  pub readonly speed_mismatch: F64,
}
  claim 60.0 <= @begin.height_km <= 160.0 and 15.0 <= @end.height_km <= 160.0
  claim 9.0 <= @speed_km_s <= 80.0
  claim @speed_mismatch <= 0.2
  claim identical(@radiant, earth.sky_direction_of(@heading.scale(-1.0), @start))

// Where its speed and heading put the meteor at `time`, which may be before or after its path.
pub fn Trajectory.position_at(self, time: Moment) -> Vector {
  @begin.position() + @heading.scale(@speed_km_s * (time - @start).float_seconds())
}

pub type Rejection =
  | no_plane
  | shallow(degrees: F64)
  | head_on
  | never_meet
  | opposite_ways
  | different_stretches
  | different_speeds
  | height(km: F64)
  | speed(km_s: F64)
  | climbing

pub type Verdict = meteor(Trajectory) | rejected(Rejection)

// Meteors light up and burn out between these heights.
const max_height_km = 160.0
const min_begin_height_km = 60.0
const min_end_height_km = 15.0

// They arrive at 11 to 73 km/s. This leaves room for slowing and for error, but not for satellites.
const min_speed_km_s = 9.0
const max_speed_km_s = 80.0

// A meteor that grazes the atmosphere may climb a little: by 5 degrees, as a slope.
const max_climb = 0.087

// A sight line that runs nearly along the path doesn't fix a point on it.
const min_sight_degrees = 5.0
const max_sight_cosine = min_sight_degrees.to_radians().cos()

// Both cameras have to see this share of the shorter track, and time it alike.
const min_overlap = 1.0 / 3.0
pub const max_speed_mismatch = 0.2

// No sight line is within 5 degrees of the heading, or of its opposite. The number is cos 5°.
spec fn is_side_on(streak: Streak, heading: Vector, clock_turn: F64) -> Bool {
  every sample in streak.samples {
    -0.996195 <= sample.direction.dot(turned_east(heading, -clock_turn)) <= 0.996195
  }
}

// Both streaks are straight, their planes are at least the least angle from parallel whichever way
// their poles point, and neither camera looks along the heading.
pub spec fn is_trusted_view(
  cameras: Cameras,
  first: Streak,
  second: Streak,
  heading: Vector,
) -> Bool {
  :straight(first_pole) = first.shape else return false
  :straight(second_pole) = second.shape else return false
  clock_turn = earth.turn_in(second.middle() - first.middle())
  between_poles = degrees_between(first_pole, turned_east(second_pole, clock_turn))
  between_poles >= cameras.min_angle
    and 180.0 - between_poles >= cameras.min_angle
    and is_side_on(first, heading, 0.0)
    and is_side_on(second, heading, clock_turn)
}

// Supposes that the streaks were seen together, whatever the second clock says.
pub fn solve(cameras: Cameras, first: Streak, second: Streak) -> Verdict {
  claim if result is :meteor(path) { path.plane_angle >= cameras.min_angle }
  claim if result is :meteor(path) { is_trusted_view(cameras, first, second, path.heading) }
  claim if result is :meteor(_) {
    cross_planes(cameras, first, second) returns seen and share_a_stretch(seen.first, seen.second)
  }

  crossing = cross_planes(cameras, first, second) catch rejection { return :rejected(rejection) }
  path = follow(crossing, first, second) catch rejection { return :rejected(rejection) }
  :meteor(path)
}

// The same, even if the second clock is years out, as when it starts again from 1970.
pub fn solve_at_any_gap(cameras: Cameras, first: Streak, second: Streak) -> Verdict {
  solve(cameras, first, second.precessed_to(first.middle()))
}

// `heading` is a unit vector.
data Line { point: Vector, heading: Vector }

fn Line.at(self, km: F64) -> Vector { @point + @heading.scale(km) }

// The line where the planes cross, and each camera's view of it.
data Crossing { line: Line, plane_angle: F64, first: Track, second: Track }

fn cross_planes(cameras: Cameras, first: Streak, second: Streak) -> Crossing {
  claim if succeeds { result.plane_angle >= cameras.min_angle }
  claim if succeeds { is_trusted_view(cameras, first, second, result.line.heading) }

  :straight(first_pole) = first.shape else fail Rejection.no_plane
  :straight(pole_by_own_clock) = second.shape else fail Rejection.no_plane

  // A clock that's ahead has turned its station's sight lines too far west.
  clock_turn = earth.turn_in(second.middle() - first.middle())
  second_pole = turned_east(pole_by_own_clock, clock_turn)
  between_poles = degrees_between(first_pole, second_pole)
  plane_angle = min(between_poles, 180.0 - between_poles)
  if not (plane_angle >= cameras.min_angle) { fail Rejection.shallow(plane_angle) }

  along = first_pole.cross(second_pole).normalize() else panic("the planes aren't parallel")
  across = along.cross(first_pole)
  origin = cameras.first.position()
  reach = second_pole.dot(cameras.second.position() - origin) / second_pole.dot(across)

  // The first streak runs anticlockwise around its pole, which says which way the meteor flew.
  line = Line { point: origin + across.scale(reach), heading: along.scale((1.0).copysign(reach)) }
  Crossing {
    line,
    plane_angle,
    first: track_of(first, cameras.first, line, 0.0),
    second: track_of(second, cameras.second, line, clock_turn),
  }
}

// How far along the line a camera saw the meteor, and how long after its streak began.
data Fix { km: F64, seconds: F64 }

type Track { fixes: List<Fix> } where fixes.size > 0

fn Track.from_km(self) -> F64 { @fixes[0].km }
fn Track.to_km(self) -> F64 { @fixes[@fixes.size - 1].km }
fn Track.length_km(self) -> F64 { @to_km() - @from_km() }

// When the meteor passed a point within the track.
fn Track.seconds_at(self, km: F64) -> F64 {
  for i in 1..@fixes.size {
    before = @fixes[i - 1]
    after = @fixes[i]
    if after.km > km {
      share = (km - before.km) / (after.km - before.km)
      return before.seconds + share * (after.seconds - before.seconds)
    }
  }

  @fixes[@fixes.size - 1].seconds
}

// Finds where each sight line comes closest to the line. It turns the line back by `clock_turn`,
// which is cheaper than turning every sight line forward.
fn track_of(streak: Streak, camera: Place, line: Line, clock_turn: F64) -> Track {
  claim if succeeds { is_side_on(streak, line.heading, clock_turn) }

  heading = turned_east(line.heading, -clock_turn)
  offset = turned_east(line.point - camera.position(), -clock_turn)
  up = turned_east(camera.up(), -clock_turn)
  var fixes = List<Fix>()
  for sample in streak.samples {
    sight = sample.direction
    cosine = sight.dot(heading)
    km = (cosine * sight.dot(offset) - heading.dot(offset)) / (1.0 - cosine * cosine)
    range_km = sight.dot(offset) + km * cosine
    if range_km <= 0.0 or earth.is_below_horizon(sight, up) { fail Rejection.never_meet }
    if not (cosine.abs() <= max_sight_cosine) { fail Rejection.head_on }
    fixes.push(Fix { km, seconds: (sample.time - streak.start()).float_seconds() })
  }

  Track { fixes }
}

// What the cameras say about the stretch that both saw. `lag` is how long after the first streak's
// start the second's really came.
data Comparison { speed_mismatch: F64, lag: Duration }

// Both tracks run forward along the line, and overlap by a third of the shorter one.
spec fn share_a_stretch(first: Track, second: Track) -> Bool {
  (first_from, first_to) = (first.fixes[0].km, first.fixes[first.fixes.size - 1].km)
  (second_from, second_to) = (second.fixes[0].km, second.fixes[second.fixes.size - 1].km)
  first_to - first_from > 0.0
    and second_to - second_from > 0.0
    and min(first_to, second_to) - max(first_from, second_from)
      >= 1.0 / 3.0 * min(first_to - first_from, second_to - second_from)
}

// Only the shared stretch is compared, since a meteor slows as it falls.
fn compare(first: Track, second: Track) -> Comparison {
  claim if succeeds { share_a_stretch(first, second) }

  if not (first.length_km() > 0.0 and second.length_km() > 0.0) { fail Rejection.opposite_ways }

  from = max(first.from_km(), second.from_km())
  to = min(first.to_km(), second.to_km())
  if not (to - from >= min_overlap * min(first.length_km(), second.length_km())) {
    fail Rejection.different_stretches
  }

  first_took = first.seconds_at(to) - first.seconds_at(from)
  second_took = second.seconds_at(to) - second.seconds_at(from)
  middle = (from + to) / 2.0
  Comparison {
    speed_mismatch: (first_took - second_took).abs() / max(first_took, second_took),
    lag: Duration.from_float_seconds(first.seconds_at(middle) - second.seconds_at(middle))
      else panic("both times are within their streaks"),
  }
}

// Each test is written so that a NaN fails it.
fn follow(crossing: Crossing, first: Streak, second: Streak) -> Trajectory {
  claim if succeeds { identical(result.plane_angle, crossing.plane_angle) }
  claim if succeeds { identical(result.heading, crossing.line.heading) }
  claim if succeeds { share_a_stretch(crossing.first, crossing.second) }

  Comparison { speed_mismatch, lag } = compare(crossing.first, crossing.second)
  if not (speed_mismatch <= max_speed_mismatch) { fail Rejection.different_speeds }

  from = min(crossing.first.from_km(), crossing.second.from_km())
  to = max(crossing.first.to_km(), crossing.second.to_km())
  begin = place_of(crossing.line.at(from))
  end = place_of(crossing.line.at(to))
  if not (min_begin_height_km <= begin.height_km <= max_height_km) {
    fail Rejection.height(begin.height_km)
  }

  if not (min_end_height_km <= end.height_km <= max_height_km) {
    fail Rejection.height(end.height_km)
  }

  if end.height_km - begin.height_km > max_climb * (to - from) { fail Rejection.climbing }

  second_start = first.start() + lag
  start = min(first.start(), second_start)
  duration = max(first.end(), second_start + second.duration()) - start
  speed_km_s = (to - from) / duration.float_seconds()
  if not (min_speed_km_s <= speed_km_s <= max_speed_km_s) { fail Rejection.speed(speed_km_s) }

  Trajectory {
    start,
    duration,
    begin,
    end,
    speed_km_s,
    heading: crossing.line.heading,
    radiant: earth.sky_direction_of(crossing.line.heading.scale(-1.0), start),
    plane_angle: crossing.plane_angle,
    gap: second.start() - second_start,
    speed_mismatch,
  }
}
