// meteors FIRST SECOND
//
// Reads two stations' files, and prints a report. Only this module uses ports.
import cli
import io
import system
import ./report
import ./station { Station }

// Pairs the streaks that two sky cameras saw in one night, and lists the meteors that they shared.
data Options {
  first: cli.File,   // the station whose clock is trusted
  second: cli.File,  // the station whose clock may be off
}

Options is cli.Cli { first as "FIRST", second as "SECOND" }

data Failure { exit_code: u8, message: Text }

fn read_station(file: cli.File) -> Station {
  text = io.read_text(file.path()) catch e { fail Failure { exit_code: 2, message: e.unquoted() } }
  station.parse(text) catch e { fail Failure { exit_code: 1, message: "{file.text()}: {e}" } }
}

fn run(options: Options) {
  first = read_station(options.first)
  second = read_station(options.second)
  io.with_stdout(print => print(report.text(first, second))) catch e {
    fail Failure { exit_code: 3, message: "the report is incomplete: {e.text()}" }
  }
}

fn main() -> u8 {
  options = cli.read<Options>("meteors") catch e { return cli.report(e) }
  run(options) catch failure {
    return io.report(failure.exit_code, "meteors: {system.unquoted_line(failure.message)}")
  }

  0
}
