// The command line: options, files that can't be used, and exit codes. The tests of what a report
// says are in end_to_end/.
import server/scenarios { CommandResult, run_command, start_command, write_file }
import ./end_to_end/harness {
  expect_golden_report, prints, run_on_golden, station_file, write_meteors, write_streaks,
}

// Lets `scene` run the real main on a simulated machine.
pub fn with_tool(scene: fn()) { scenarios.run(main, autostart: false, () => scene()) }

test "each option takes effect" with scenarios {
  with_tool(() => {
    write_meteors([42s, 43s, 44s, 45s])
    expect prints("", "Shared meteors: 4")
    for option in ["--min-pairs 5", "--max-offset 43s", "--max-drift 0", "--min-angle 75"] {
      expect prints(option, "Shared meteors: 0")
    }

    expect prints("--max-drift 0 --tolerance 2s", "Shared meteors: 4")
  })
}

test "the whole report follows the limits that the options set" with scenarios {
  (night, options) = each(
    ("wide_limits", "--max-offset 2h --max-drift 6"),
    ("loose_timing", "--tolerance 2s"),
    ("narrow_crossing", "--min-angle 17"),
  )

  expect_golden_report(night, options)
}

test "the defaults are README.md's" with scenarios {
  with_tool(() => {
    help = run_command("--help").stdout
    for words in [
      "for (600s by", "hour (2 by", "clock (500ms by", "needs (4 by", "degrees (10 by",
    ] {
      expect help.contains(words)
    }
  })
}

test "each option's range is README.md's" with scenarios {
  // The value at one end of the range, some that are beyond it, and why those are refused.
  (option, inside, outside, message) = each(
    ("--max-offset", "0s", "-1ms", "has to be a length of time"),
    ("--max-offset", "24h", "86401s 25h", "must be from 0s to 24h"),
    ("--max-drift", "0", "-0.1", "must be from 0 to 60"),
    ("--max-drift", "60", "60.1 61", "must be from 0 to 60"),
    ("--tolerance", "10ms", "9ms 0s", "must be from 10ms to 1m"),
    ("--tolerance", "1m", "61s", "must be from 10ms to 1m"),
    ("--min-pairs", "2", "1", "must be at least 2"),
    ("--min-angle", "1", "0.9 0", "must be from 1 to 90"),
    ("--min-angle", "90", "90.1", "must be from 1 to 90"),
  )

  command = "west east {option}{each("=", " ")}"
  with_tool(() => {
    write_meteors([0s, 0s])
    expect run_command("{command}{inside}").exit_code == 0
    for value in outside.words() {
      refusal = run_command("{command}{value}")
      expect refusal.exit_code == 2 and refusal.stderr.contains(message)
    }
  })
}

test "a file that was saved from a spreadsheet is read" with scenarios {
  expect_golden_report("from_a_spreadsheet")
}

test "a bad file exits with 1, and a missing one or a bad command line with 2" with scenarios {
  with_tool(() => {
    write_streaks([], [])
    write_file("bad", station_file("Bad", "x", []))
    expect run_command("west bad") == CommandResult {
      exit_code: 1,
      stderr: "meteors: bad: line 3: longitude must be a number from -180 to 180\n",
    }

    expect run_command("west x")
      == CommandResult { exit_code: 2, stderr: "meteors: x: no such file or folder\n" }
    expect run_command("west").exit_code == 2
  })
}

test "a row that's repeated stops the run, and both of its lines are named" with scenarios {
  with_tool(() => {
    expect run_on_golden("repeated_row", "") == CommandResult {
      exit_code: 1,
      stderr: "meteors: beta.csv: line 18: this streak already has a row for this time, on line 6\n",
    }
  })
}

test "a reader that goes away ends the tool with 141" with scenarios {
  with_tool(() => {
    write_streaks([], [])
    process = start_command("west east")
    process.close_output()
    expect process.wait_for_exit(1m) == 141
  })
}
