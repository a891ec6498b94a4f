// Writes a night's files for the tests that run the whole command, and reads its report.
import time
import server/scenarios { CommandResult, run_command, write_file }
import ../earth
import ../main { with_tool }
import ../sky { Flight, dusk }
import ../streak { Streak }

pub fn station_file(name: Str, longitude: Str, streaks: [Streak]) -> Text {
  "# station: {name}\n# latitude: -34.2\n# longitude: {longitude}\n# elevation_m: 50\n"
    + "streak,time,ra,dec\n"
    + streaks.map(streak => rows_of(streak)).join("")
}

fn rows_of(streak: Streak) -> Text {
  rows = streak.samples.map(sample => {
    direction = earth.sky_direction_of(sample.direction, sample.time)
    "{streak.name},{time.Timestamp.of(sample.time)},{direction.ra},{direction.dec}\n"
  })

  rows.join("")
}

// Writes the two stations' files, which are called west and east.
pub fn write_streaks(wests: [Streak], easts: [Streak]) {
  write_file("west", station_file("West", "141", wests))
  write_file("east", station_file("East", "142", easts))
}

// Names the streaks W0, W1, ... and E0, E1, ... `error_of` gives the eastern clock's error for the
// flight at each position.
pub fn write_flights(wests: [Flight], easts: [Flight], error_of: fn(Int) -> Duration) {
  write_streaks(
    List.filled_by(wests.size, i => wests[i].seen(sky.west, name: "W{i}")),
    List.filled_by(easts.size, i => easts[i].seen(sky.east, error_of(i), "E{i}")),
  )
}

// Writes a meteor an hour, with these errors on the eastern clock.
pub fn write_meteors(errors: [Duration]) {
  flights = List.filled_by(errors.size, i => Flight { start: dusk + 1h * i })
  write_flights(flights, flights, i => errors[i])
}

// How the eastern clock timed a meteor. One that's far out looks as if only one camera saw it.
pub table Timing | error: Duration {
  right          | 0s
  ahead          | 42s
  far_out        | 20m
}

pub fn prints(arguments: Str, part: Str) -> Bool {
  run_command("west east {arguments}".trim()).stdout.contains(part)
}

// Each folder in src/golden/ has two stations' files, and the whole report on them.
const golden = embed "../golden/"

pub fn golden_file(night: Str, name: Str) -> Text {
  for (path, bytes) in golden {
    if path == "{night}/{name}" { return bytes.utf8_lossy() }
  }

  panic("that's a golden file")
}

pub fn run_on_golden(night: Str, options: Str) -> CommandResult {
  for name in ["alpha.csv", "beta.csv"] { write_file("./{name}", golden_file(night, name)) }
  run_command("alpha.csv beta.csv {options}".trim())
}

pub fn expect_golden_report(night: Str, options: Str = "", report: Str = "report.txt") {
  with_tool(() => {
    expect run_on_golden(night, options) == CommandResult { stdout: golden_file(night, report) }
  })
}
