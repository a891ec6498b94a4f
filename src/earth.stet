// Places and directions in a frame that turns with the Earth. Its x axis points to longitude 0 on
// the equator, its z axis points north, and its lengths are in kilometres.
import math { tau }
import vectors { Vec3, vec3 }

pub type Vector = Vec3<F64>

// A place on or above the WGS 84 ellipsoid, in degrees north and east.
pub data Place { latitude: F64, longitude: F64, height_km: F64 }

// A direction among the stars: right ascension and declination for J2000, in degrees.
pub data SkyDirection { ra: F64, dec: F64 }

const equator_radius_km = 6378.137
const eccentricity_squared = 0.00669437999014
const turns_per_day = 1.00273790935079
const j2000 = Moment.from_seconds(946_728_000)

// The distance along the vertical from the ellipsoid to the Earth's axis.
fn vertical_radius_km(latitude_radians: F64) -> F64 {
  equator_radius_km / (1.0 - eccentricity_squared * latitude_radians.sin().powi(2)).sqrt()
}

fn unit_vector(longitude: F64, latitude: F64) -> Vector {
  around = longitude.to_radians()
  above = latitude.to_radians()
  vec3(above.cos() * around.cos(), above.cos() * around.sin(), above.sin())
}

pub fn Place.up(self) -> Vector { unit_vector(@longitude, @latitude) }

pub fn Place.position(self) -> Vector {
  radius = vertical_radius_km(@latitude.to_radians())
  up = @up()
  up.scale(radius + @height_km) - vec3(0.0, 0.0, eccentricity_squared * radius * up.z)
}

pub fn place_of(position: Vector) -> Place {
  from_axis = position.x.hypot(position.y)
  var latitude = position.z.atan2(from_axis * (1.0 - eccentricity_squared))

  // The first guess is exact on the ground, and each round divides its error by about 150.
  for _ in 0..3 {
    rise = eccentricity_squared * vertical_radius_km(latitude) * latitude.sin()
    latitude = (position.z + rise).atan2(from_axis)
  }

  ground = equator_radius_km * equator_radius_km / vertical_radius_km(latitude)
  Place {
    latitude: latitude.to_degrees(),
    longitude: position.y.atan2(position.x).to_degrees(),
    height_km: from_axis * latitude.cos() + position.z * latitude.sin() - ground,
  }
}

// How far the Earth turns in this time, in radians.
pub fn turn_in(elapsed: Duration) -> F64 {
  elapsed.float_seconds() / 86_400.0 * turns_per_day * tau
}

// Turns a vector eastward about the z axis.
pub fn turned_east(vector: Vector, radians: F64) -> Vector {
  Vec3.of(vector.xy().rotate(vectors.vec2(radians.cos(), radians.sin())), vector.z)
}

// Turns a vector about the y axis, from x toward z.
fn tilted(vector: Vector, radians: F64) -> Vector {
  in_plane = vector.xz().rotate(vectors.vec2(radians.cos(), radians.sin()))
  vec3(in_plane.x, vector.y, in_plane.y)
}

// Greenwich mean sidereal time, in radians.
fn sidereal_angle(time: Moment) -> F64 {
  (280.46061837.to_radians() + turn_in(time - j2000)).floor_mod(tau)
}

// The three turns, in radians, that take J2000 to the equator of a later date (IAU 1976). They come
// to a third of a degree by 2025. Nutation is under 20 arcseconds, and is left out.
data Precession { zeta: F64, theta: F64, z: F64 }

fn precession_at(time: Moment) -> Precession {
  centuries = (time - j2000).float_seconds() / (36_525.0 * 86_400.0)
  scale = (centuries / 3600.0).to_radians()
  Precession {
    zeta: (2306.2181 + 0.30188 * centuries) * scale,
    theta: (2004.3109 - 0.42665 * centuries) * scale,
    z: (2306.2181 + 1.09468 * centuries) * scale,
  }
}

// The unit vector that points this way at the given time.
pub fn SkyDirection.vector_at(self, time: Moment) -> Vector {
  turns = precession_at(time)
  of_date = tilted(turned_east(unit_vector(@ra, @dec), turns.zeta), turns.theta)
  turned_east(of_date, turns.z - sidereal_angle(time))
}

pub fn sky_direction_of(vector: Vector, time: Moment) -> SkyDirection {
  turns = precession_at(time)
  of_date = turned_east(vector, sidereal_angle(time) - turns.z)
  among_stars = turned_east(tilted(of_date, -turns.theta), -turns.zeta)
  SkyDirection {
    ra: among_stars.y.atan2(among_stars.x).to_degrees().floor_mod(360.0),
    dec: among_stars.z.atan2(among_stars.xy().length()).to_degrees(),
  }
}

pub fn degrees_between(a: Vector, b: Vector) -> F64 {
  a.cross(b).length().atan2(a.dot(b)).to_degrees()
}

// Allows 3 degrees for refraction, and for the lower horizon of a camera on a hill. Both are unit
// vectors.
pub fn is_below_horizon(sight: Vector, up: Vector) -> Bool { sight.dot(up) < -0.052 }
