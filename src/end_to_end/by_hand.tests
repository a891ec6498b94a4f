// Pairs that are named with --pair.
import server/scenarios { CommandResult, run_command, write_file }
import ../main { with_tool }
import ../sky { Flight, dusk, place }
import ./harness {
  Timing, expect_golden_report, golden_file, prints, run_on_golden, write_flights, write_meteors,
  write_streaks,
}

test "a named pair is listed with its own gap, whatever the clock says" with scenarios {
  (night, options) = each(
    ("one_fireball", "--pair A2+B1"),
    ("three_pairs_behind", "--pair 'A3 + B3' --pair A1+B1"),
    ("one_mistimed", "--pair A3+B3 --pair A5+B5"),
    ("pieces_an_hour_behind", "--pair A1+B1 --pair A2+B2"),
  )

  expect_golden_report(night, options, "by_hand.txt")
}

test "a named pair doesn't count toward a thin stretch" with scenarios {
  expect_golden_report("thin_stretch", "--pair A8+B8", "by_hand.txt")
}

test "a named pair has the same path even if the second clock lost its date" with scenarios {
  date = each("2026-12-13", "2016-01-01", "1970-01-01", "0001-01-01", "9999-12-31")
  with_tool(() => {
    write_file("west", golden_file("one_fireball", "alpha.csv"))
    write_file("east", golden_file("one_fireball", "beta.csv").replace("2026-12-14", date))
    expect prints(
      "--pair A2+B1",
      """
        from 100.0 km over 34.600°S 141.300°E to 86.5 km over 34.463°S 141.348°E
            30.0 km/s for 0.70 s, radiant RA 339.5° Dec -76.3°, planes cross at 71°
        """,
    )
  })
}

test "a pair that's named twice is listed once" with scenarios {
  expect_golden_report("one_fireball", "--pair A2+B1 --pair ' A2 +B1 '", "by_hand.txt")
}

test "a pair's name is split at its first +, and keeps the spaces inside a name" with scenarios {
  with_tool(() => {
    write_streaks([Flight {}.seen(sky.west, 0s, "a b")], [Flight {}.seen(sky.east, 1h, "c+d")])
    expect prints("--pair 'a b+c+d'", "  a b + c+d at ")
  })
}

fn refused_pair(message: Str) -> CommandResult {
  CommandResult { exit_code: 2, stderr: "meteors: --pair: {message}\n" }
}

test "a pair with no +, or with a name that its station lacks, is a bad option" with scenarios {
  (value, message) = each(
    ("A2", "must be two streaks' names with a + between, like A2+B1 (see --help)"),
    ("A2+B9", `Beta has no streak called "B9"`),
    ("B1+A2", `Alpha has no streak called "B1"`),
    ("A2+", `Beta has no streak called ""`),
    ("'A2+\u{1b}[2J'", `Beta has no streak called "\x1b[2J"`),
  )

  with_tool(() => {
    expect run_on_golden("one_fireball", "--pair {value}") == refused_pair(message)
  })
}

test "a streak can't be named with two partners, though it fits both" with scenarios {
  with_tool(() => {
    write_meteors([0s, 0s])
    expect run_command("west east --pair W0+E1 --pair W0+E0")
      == refused_pair("West's W0 can't be in two pairs")
    expect run_command("west east --pair W0+E1 --pair W1+E1")
      == refused_pair("East's E1 can't be in two pairs")
  })
}

test "a named pair that fails the geometry is refused, with the reason" with scenarios {
  flash = Flight { end: place(-34.001, 141.5, 105.0) }
  (options, message) = each(
    (
      "W0+E0 --min-angle 75",
      "W0 can't be paired with E0 (too shallow: its plane crosses E0's at only 70.4°)",
    ),
    ("W0+E1", "W0 can't be paired with E1 (can't be checked: E1 is too short or crooked)"),
    ("W1+E0", "E0 can't be paired with W1 (can't be checked: W1 is too short or crooked)"),
    ("W0+E2", "W0 can't be paired with E2 (coincidence with E2: their speeds disagree)"),
  )

  with_tool(() => {
    write_flights([Flight {}, flash], [Flight {}, flash, Flight { speed_km_s: 60.0 }], _ => 42s)
    expect run_command("west east --pair {options}") == refused_pair(message)
  })
}

// A meteor that both cameras saw, and whether the operator names it.
data Sighting { timing: Timing, is_named: Bool }
type Sightings = List<Sighting> where it.size <= 10

// Both warnings that the clock "may have jumped" go by the streaks that are left unpaired.
fn correction_lines(report: Str) -> List<Text> {
  lines = report.cut_text("Shared meteors").0.lines()
  lines.filter(line => not line.contains("may have jumped")).map(line => "{line}")
}

test "naming pairs marks just those, and leaves the correction and the other pairs alone" (
  sightings: Sightings,
) with scenarios {
  var options = ""
  for i, sighting in reverse sightings {
    if sighting.is_named { options.add(" --pair W{i}+E{i}") }
  }

  with_tool(() => {
    write_meteors(sightings.map(sighting => sighting.timing.error))
    before = run_command("west east --min-pairs 2").stdout
    after = run_command("west east --min-pairs 2{options}").stdout
    expect correction_lines(after) == correction_lines(before)
    for i, sighting in sightings {
      line_before = before.lines().first_where(line => line.starts_with("  W{i} "))
        else panic("every streak is listed")
      [line] = after.lines().filter(each => each.starts_with("  W{i} "))
        else panic("every streak is listed once")
      expect after.contains("\n  E{i} ") != line.contains(" + ")
      if sighting.is_named {
        gap = sighting.timing.error.seconds()
        expect line.starts_with("  W{i} + E{i} at ")
          and line.contains("Z, paired by hand with the second clock {gap}.00 s ")
      } else if line.contains(" + ") or line_before.contains(" + ") {
        expect line == line_before
      }
    }
  })
}

test "a streak whose partner was named with another is a duplicate" with scenarios {
  with_tool(() => {
    write_flights([Flight {}], [Flight {}, Flight { start: dusk + 2s }], _ => 0s)
    report = run_command("west east --pair W0+E1").stdout
    expect report.contains("Shared meteors: 1\n") and report.contains("  W0 + E1 at ")
    expect report.ends_with(
      "  E0  2026-12-14T12:00:00.000Z  duplicate: W0 is paired by hand with another streak\n"
    )
  })
}

test "at either station, only a duplicate whose own partner was named is told so" with scenarios {
  arguments = each("west east --pair W0+E1", "east west --pair E1+W0")
  later = Flight { start: dusk + 1h }
  with_tool(() => {
    write_flights(
      [Flight {}, later],
      [Flight {}, Flight { start: dusk + 2s }, later, later],
      _ => 0s,
    )
    report = run_command(arguments).stdout
    expect report.contains("duplicate: W0 is paired by hand with another streak\n")
    expect report.contains("duplicate: W1 fits another streak better\n")
  })
}

test "a duplicate isn't told that a streak which was only named fits better" with scenarios {
  expect_golden_report("partner_named", "--pair A2+B5", "by_hand.txt")
}
