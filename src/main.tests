// These tests run the real main on a simulated machine.
import server/scenarios { CommandResult, run_command, start_command, write_file }

fn cloudy_night(name: Str, longitude: Str) -> Text {
  "# station: {name}\n# latitude: -34.2\n# longitude: {longitude}\n# elevation_m: 50\n"
    + "streak,time,ra,dec\n"
}

fn with_tool(scene: fn()) {
  scenarios.run(main, autostart: false, () => {
    write_file("west", cloudy_night("West", "141"))
    write_file("east", cloudy_night("East", "142"))
    scene()
  })
}

test "a cloudy night is not an error" with scenarios {
  with_tool(() => {
    expect run_command("west east") == CommandResult {
      stdout: """
        Stations, 92 km apart
          West at 34.200°S 141.000°E: 0 streaks
          East at 34.200°S 142.000°E: 0 streaks

        """,
    }
  })
}

test "a bad file exits with 1, and a missing one or a bad command line with 2" with scenarios {
  with_tool(() => {
    write_file("bad", cloudy_night("Bad", "x"))
    expect run_command("west bad") == CommandResult {
      exit_code: 1,
      stderr: "meteors: bad: line 3: longitude must be a number from -180 to 180\n",
    }

    expect run_command("west x")
      == CommandResult { exit_code: 2, stderr: "meteors: x: no such file or folder\n" }
    expect run_command("west").exit_code == 2
  })
}

test "a name can't control the terminal" with scenarios {
  with_tool(() => {
    write_file("sly", cloudy_night("\u{1b}[2J", "142"))
    expect run_command("west sly").stdout.contains("  \u{fffd}[2J at")
  })
}

test "a reader that goes away ends the tool with 141" with scenarios {
  with_tool(() => {
    process = start_command("west east")
    process.close_output()
    expect process.wait_for_exit(1m) == 141
  })
}
