// How a report lists the meteors and the unpaired streaks.
import server/scenarios { CommandResult, run_command, write_file }
import ../main { with_tool }
import ../sky { Flight, dusk, place }
import ./harness {
  expect_golden_report, prints, station_file, write_flights, write_meteors, write_streaks,
}

test "a cloudy night is not an error" with scenarios {
  with_tool(() => {
    write_streaks([], [])
    expect run_command("west east") == CommandResult {
      stdout: """
        Stations, 92 km apart
          West at 34.200°S 141.000°E: 0 streaks
          East at 34.200°S 142.000°E: 0 streaks

        Clock: not corrected, so both are taken as they are
          Independent pairs that agree: 0. A correction needs 4.
          If the clocks may be over 600s apart, raise --max-offset.
          If the drift may be over 2 s an hour, raise --max-drift.

        Shared meteors: 0

        Unpaired at West, by its own clock: 0

        Unpaired at East, by its own clock: 0

        """,
    }
  })
}

test "the report gives the correction and each meteor's path" with scenarios {
  with_tool(() => {
    write_meteors([-42s, -43s, -44s, -45s])
    report = run_command("west east").stdout
    expect report.contains("""
      Clock: East is corrected to match West
        42.00 s behind at 2026-12-14T12:00:00.000Z
        45.00 s behind at 2026-12-14T15:00:00.000Z
        Drift: -1.00 s an hour
        Independent pairs that agree: 4. On the next best gap: 0.

      Shared meteors: 4
        W0 + E0 at 2026-12-14T12:00:00.000Z
          from 105.0 km over 34.000°S 141.500°E to 80.0 km over 34.250°S 141.450°E
          35.0 km/s for 1.08 s, radiant RA
      """)
  })
}

test "each station's unpaired streaks are listed with their reasons" with scenarios {
  with_tool(() => {
    write_meteors([42s, 0s])
    expect run_command("west east").stdout.ends_with("""
      Unpaired at West, by its own clock: 1
        W0  2026-12-14T12:00:00.000Z  clock unknown: would fit E0 if the second clock were 42.00 s ahead

      Unpaired at East, by its own clock: 1
        E0  2026-12-14T12:00:42.000Z  clock unknown: would fit W0 if the second clock were 42.00 s ahead

      """)
    expect prints("--min-angle 75", "too shallow: its plane crosses E1's at only 70.4°")
  })
}

test "the report gives reasons from a streak's looks, and from the test that it failed"
    with scenarios {
  expect_golden_report(each("looks_and_duplicate", "coincidences"))
}

// Something that the cameras record, in one of a few slots so that events often coincide.
type Kind = both | west_only | east_only | twice_in_east | two_speeds | shallow | flash
type Slot = Int where 0 <= it < 8
data Event { kind: Kind, slot: Slot }
type Events = List<Event> where it.size <= 16

// The flights that the western camera sees, and the eastern.
fn flights_of(event: Event) -> (List<Flight>, List<Flight>) {
  flight = Flight { start: dusk + 1h * event.slot }
  along = Flight { ..flight, begin: place(-34.0, 141.3, 100.0), end: place(-34.02, 141.7, 90.0) }
  match event.kind {
    :both => ([flight], [flight])
    :west_only => ([flight], [])
    :east_only => ([], [flight])
    :twice_in_east => ([flight], [flight, flight])
    :two_speeds =>
      ([Flight { ..flight, speed_km_s: 20.0 }], [Flight { ..flight, speed_km_s: 60.0 }])
    :shallow => ([along], [along])
    :flash => ([Flight { ..flight, end: place(-34.001, 141.5, 105.0) }], [])
  }
}

test "the report lists every streak once, and pairs just the meteors that both cameras saw" (
  events: Events,
  is_clock_off: Bool,
) with scenarios {
  wests = events.flat_map(event => flights_of(event).0)
  easts = events.flat_map(event => flights_of(event).1)
  error = if is_clock_off { 42s } else { 0s }

  // In each slot, the plain meteor's streaks pair off until one camera has none left.
  shared = List.filled_by(8, slot => {
    plain = Flight { start: dusk + 1h * slot }
    min(wests.count(each => each == plain), easts.count(each => each == plain))
  })

  is_clock_known = not is_clock_off or shared.count(count => count > 0) >= 4
  with_tool(() => {
    write_flights(wests, easts, _ => error)
    lines = run_command("west east").stdout.lines().map(line => line.words().map(word => "{word}"))
    meteors = lines.filter(words => words.get(1) == "+")
    expect meteors.size == if is_clock_known { shared.sum() } else { 0 }

    listed = meteors.flat_map(words => [words[0], words[2]])
      + lines
        .filter(words => words.get(1) is some(word) and word.starts_with("2026-"))
        .map(words => words[0])
    names = List.filled_by(wests.size, i => "W{i}") + List.filled_by(easts.size, i => "E{i}")
    expect listed.sorted() == names.sorted()

    for words in meteors {
      expect wests[number_in(words[0])] == easts[number_in(words[2])]
    }
  })
}

fn number_in(name: Str) -> Int { name[1..].to_int() else panic("that's a streak's name") }

test "a fireball of 10.5 s is given its partner, and isn't called an aircraft" with scenarios {
  expect_golden_report("long_fireball")
}

test "a name can't control the terminal" with scenarios {
  with_tool(() => {
    sly = "\u{1b}[2J"
    write_file("east", station_file(sly, "142", [Flight {}.seen(sky.east, name: sly)]))
    write_file("west", station_file("West", "141", [Flight {}.seen(sky.west)]))
    option = each("", "--min-angle 75")
    expect prints(option, "  \u{fffd}[2J at") and not prints(option, "\u{1b}")
  })
}
