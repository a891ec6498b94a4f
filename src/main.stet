// meteors FIRST SECOND
//
// Reads two stations' files, and prints a report. Only this module uses ports.
import cli
import io
import system
import ./by_hand
import ./limits { Limits, MaxDrift, MaxOffset, MinPairs, Tolerance }
import ./pairing
import ./report
import ./station { Station }
import ./trajectory

// Pairs the streaks that two sky cameras saw in one night, and lists the meteors that they shared.
data Options {
  first: cli.File,                       // the station whose clock is trusted
  second: cli.File,                      // the station whose clock may be off
  max_offset: MaxOffset = 10m,           // the largest clock error to look for
  max_drift: MaxDrift = 2.0,             // the fastest drift to look for, in seconds an hour
  tolerance: Tolerance = 500ms,          // how far a pair's timing may be from the corrected clock
  min_pairs: MinPairs = 4,               // the independent pairs that a clock correction needs
  min_angle: trajectory.Degrees = 10.0,  // the least angle between the cameras' planes, in degrees
  pair: List<by_hand.PairName>,          // a streak of each station, to pair whatever their gap
}

Options is cli.Cli { first as "FIRST", second as "SECOND", pair as "--pair A+B" }

data Failure { exit_code: u8, message: Text }

fn read_station(file: cli.File) -> Station {
  text = io.read_text(file.path()) catch e { fail Failure { exit_code: 2, message: e.unquoted() } }
  station.parse(text) catch e { fail Failure { exit_code: 1, message: "{file.text()}: {e}" } }
}

fn run(options: Options) {
  first = read_station(options.first)
  second = read_station(options.second)
  cameras = trajectory.Cameras {
    first: first.place,
    second: second.place,
    min_angle: options.min_angle,
  }

  limits = Limits {
    max_offset: options.max_offset,
    max_drift: options.max_drift,
    tolerance: options.tolerance,
    min_pairs: options.min_pairs,
  }

  named = by_hand.pairs(cameras, first, second, options.pair) catch refusal {
    fail Failure { exit_code: 2, message: "--pair: {report.refusal_text(refusal)}" }
  }

  found = pairing.pair_streaks(cameras, first.streaks, second.streaks, limits, named)
  io.with_stdout(print => print(report.text(first, second, found, limits))) catch e {
    fail Failure { exit_code: 3, message: "the report is incomplete: {e.text()}" }
  }
}

fn main() -> u8 {
  options = cli.read<Options>("meteors") catch e { return cli.report(e) }
  run(options) catch failure {
    return io.report(failure.exit_code, "meteors: {system.unquoted_line(failure.message)}")
  }

  0
}
