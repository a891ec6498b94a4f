// A made-up sky for the tests: flights with known paths, and the streaks that cameras see of them.
import ./clock { ErrorLine, Fit, Part, Vote }
import ./earth { Place, turned_east }
import ./limits { Limits }
import ./streak { Sample, Streak }
import ./trajectory { Cameras }

// 2026-12-14T12:00:00Z
pub const dusk = Moment.from_seconds(1_797_249_600)

pub fn place(latitude: F64, longitude: F64, height_km: F64) -> Place {
  Place { latitude, longitude, height_km }
}

// These are 92 km apart.
pub const west = place(-34.2, 141.0, 0.05)
pub const east = place(-34.2, 142.0, 0.05)
pub const cameras = Cameras { first: west, second: east, min_angle: 10.0 }
pub const usual = Limits { max_offset: 10m, max_drift: 2.0, tolerance: 500ms, min_pairs: 3 }

// Votes that share no streak, from times after dusk and gaps.
pub fn votes_of(points: [(Duration, Duration)]) -> List<Vote> {
  List.filled_by(points.size, i => {
    Vote { first: i, second: i, meteor: i, time: dusk + points[i].0, gap: points[i].1 }
  })
}

// A part with four pairs, from `start` to `end` after dusk, whose error goes from `from` to `to`
// seconds.
pub fn part(start: Duration, end: Duration, from: F64, to: F64) -> Part {
  drift = (to - from) / (end - start).float_seconds()
  line = ErrorLine { time: dusk + start, offset_seconds: from, drift }
  support = List.filled_by(4, i => {
    time = line.time + (end - start) * i / 3
    Vote { first: i, second: i, meteor: i, time, gap: line.at(time) }
  })

  Part { fit: Fit { line, support }, rival: 0 }
}

// By default, a meteor that flies south between the cameras.
pub data Flight {
  start: Moment = dusk,
  begin: Place = place(-34.0, 141.5, 105.0),
  end: Place = place(-34.25, 141.45, 80.0),
  speed_km_s: F64 = 35.0,
}

// The streak that a camera records, with `clock_error` added to its times, if it sees the part of
// the flight between the shares `from` and `to`.
pub fn Flight.seen(
  self,
  camera: Place,
  clock_error: Duration = 0s,
  name: Str = "S",
  from: F64 = 0.0,
  to: F64 = 1.0,
) -> Streak {
  seconds = (@end.position() - @begin.position()).length() / @speed_km_s
  Streak(name, List.filled_by(9, step => {
    share = from + (to - from) * F64(step) / 8.0
    elapsed = Duration.from_float_seconds(seconds * share) else panic("the flight ends")
    sight = (@begin.position().mix(@end.position(), share) - camera.position()).normalize_or_zero()
    Sample {
      time: @start + elapsed + clock_error,
      direction: turned_east(sight, -earth.turn_in(clock_error)),
    }
  }))
}
