import time

fn at(text: Str) -> Moment { time.parse(text) else panic("that's a time") }

test "the equator and the pole are where WGS 84 puts them" {
  equator = Place { latitude: 0.0, longitude: 90.0, height_km: 1.0 }.position()
  expect (equator - vec3(0.0, 6379.137, 0.0)).length() < 1e-6
  pole = Place { latitude: -90.0, longitude: 0.0, height_km: 0.0 }.position()
  expect (pole - vec3(0.0, 0.0, -6356.752314)).length() < 1e-6
  expect place_of(vec3(0.0, 0.0, -6456.752314)).height_km.is_near(100.0, 1e-6)
}

test "a place is found again from its position" (north: i8, east: i8, height: u8) {
  place = Place { latitude: F64(north) * 0.7, longitude: F64(east) * 1.4, height_km: F64(height) }
  found = place_of(place.position())
  expect found.latitude.is_near(place.latitude, 1e-7)
  expect found.longitude.is_near(place.longitude, 1e-7)
  expect found.height_km.is_near(place.height_km, 1e-6)
}

// These two tests use examples 12.b and 21.b of Meeus's Astronomical Algorithms.
test "sidereal time matches a published value" {
  expect sidereal_angle(at("1987-04-10T19:21:00Z")).to_degrees().is_near(128.7378734, 1e-4)
}

test "precession matches a published value" {
  when = at("2028-11-13T04:33:36Z")
  star = SkyDirection { ra: 41.054063, dec: 49.227750 }
  of_date = turned_east(star.vector_at(when), sidereal_angle(when))
  expect degrees_between(of_date, unit_vector(41.547214, 49.348483)) < 1e-5
}

test "the stars move west" {
  star = SkyDirection { ra: 100.0, dec: 0.0 }
  later = star.vector_at(j2000 + 1h)
  expect degrees_between(later, turned_east(star.vector_at(j2000), -(15.041.to_radians()))) < 1e-3
}

test "a sky direction is found again from its vector" (ra: u8, dec: i8, seconds: u32) {
  direction = SkyDirection { ra: F64(ra) * 1.4 + 0.1, dec: F64(dec) * 0.7 }
  when = Moment.from_seconds(seconds)
  found = sky_direction_of(direction.vector_at(when), when)
  expect found.ra.is_near(direction.ra, 1e-7) and found.dec.is_near(direction.dec, 1e-7)
}
