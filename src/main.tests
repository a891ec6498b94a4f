// These tests run the real main on a simulated machine.
import time
import server/scenarios { CommandResult, run_command, start_command, write_file }
import ./earth
import ./sky { Flight, dusk, place }
import ./streak { Streak }

fn station_file(name: Str, longitude: Str, streaks: [Streak]) -> Text {
  "# station: {name}\n# latitude: -34.2\n# longitude: {longitude}\n# elevation_m: 50\n"
    + "streak,time,ra,dec\n"
    + streaks.map(streak => rows_of(streak)).join("")
}

fn rows_of(streak: Streak) -> Text {
  rows = streak.samples.map(sample => {
    direction = earth.sky_direction_of(sample.direction, sample.time)
    "{streak.name},{time.Timestamp.of(sample.time)},{direction.ra},{direction.dec}\n"
  })

  rows.join("")
}

// Writes the two stations' files, which are called west and east.
fn write_streaks(wests: [Streak], easts: [Streak]) {
  write_file("west", station_file("West", "141", wests))
  write_file("east", station_file("East", "142", easts))
}

// Names the streaks W0, W1, ... and E0, E1, ... `error_of` gives the eastern clock's error for the
// flight at each position.
fn write_flights(wests: [Flight], easts: [Flight], error_of: fn(Int) -> Duration) {
  write_streaks(
    List.filled_by(wests.size, i => wests[i].seen(sky.west, name: "W{i}")),
    List.filled_by(easts.size, i => easts[i].seen(sky.east, error_of(i), "E{i}")),
  )
}

// Writes a meteor an hour, with these errors on the eastern clock.
fn write_meteors(errors: [Duration]) {
  flights = List.filled_by(errors.size, i => Flight { start: dusk + 1h * i })
  write_flights(flights, flights, i => errors[i])
}

fn prints(arguments: Str, part: Str) -> Bool {
  run_command("west east {arguments}".trim()).stdout.contains(part)
}

fn with_tool(scene: fn()) { scenarios.run(main, autostart: false, () => scene()) }

// Each folder in golden/ has two stations' files, and the whole report on them.
const golden = embed "golden/"

fn golden_file(night: Str, name: Str) -> Text {
  for (path, bytes) in golden {
    if path == "{night}/{name}" { return bytes.utf8_lossy() }
  }

  panic("that's a golden file")
}

fn run_on_golden(night: Str, options: Str) -> CommandResult {
  for name in ["alpha.csv", "beta.csv"] { write_file("./{name}", golden_file(night, name)) }
  run_command("alpha.csv beta.csv {options}".trim())
}

fn expect_golden_report(night: Str, options: Str = "", report: Str = "report.txt") {
  with_tool(() => {
    expect run_on_golden(night, options) == CommandResult { stdout: golden_file(night, report) }
  })
}

test "a cloudy night is not an error" with scenarios {
  with_tool(() => {
    write_streaks([], [])
    expect run_command("west east") == CommandResult {
      stdout: """
        Stations, 92 km apart
          West at 34.200°S 141.000°E: 0 streaks
          East at 34.200°S 142.000°E: 0 streaks

        Clock: not corrected, so both are taken as they are
          Independent pairs that agree: 0. A correction needs 4.
          If the clocks may be over 600s apart, raise --max-offset.
          If the drift may be over 2 s an hour, raise --max-drift.

        Shared meteors: 0

        Unpaired at West, by its own clock: 0

        Unpaired at East, by its own clock: 0

        """,
    }
  })
}

test "the report gives the correction and each meteor's path" with scenarios {
  with_tool(() => {
    write_meteors([-42s, -43s, -44s, -45s])
    report = run_command("west east").stdout
    expect report.contains("""
      Clock: East is corrected to match West
        42.00 s behind at 2026-12-14T12:00:00.000Z
        45.00 s behind at 2026-12-14T15:00:00.000Z
        Drift: -1.00 s an hour
        Independent pairs that agree: 4. On the next best gap: 0.

      Shared meteors: 4
        W0 + E0 at 2026-12-14T12:00:00.000Z
          from 105.0 km over 34.000°S 141.500°E to 80.0 km over 34.250°S 141.450°E
          35.0 km/s for 1.08 s, radiant RA
      """)
  })
}

test "each station's unpaired streaks are listed with their reasons" with scenarios {
  with_tool(() => {
    write_meteors([42s, 0s])
    expect run_command("west east").stdout.ends_with("""
      Unpaired at West, by its own clock: 1
        W0  2026-12-14T12:00:00.000Z  clock unknown: would fit E0 if the second clock were 42.00 s ahead

      Unpaired at East, by its own clock: 1
        E0  2026-12-14T12:00:42.000Z  clock unknown: would fit W0 if the second clock were 42.00 s ahead

      """)
    expect prints("--min-angle 75", "too shallow: its plane crosses E1's at only 70.4°")
  })
}

test "the report gives reasons from a streak's looks, and from the test that it failed"
    with scenarios {
  expect_golden_report(each("looks_and_duplicate", "coincidences"))
}

// Something that the cameras record, in one of a few slots so that events often coincide.
type Kind = both | west_only | east_only | twice_in_east | two_speeds | shallow | flash
type Slot = Int where 0 <= it < 8
data Event { kind: Kind, slot: Slot }
type Events = List<Event> where it.size <= 16

// The flights that the western camera sees, and the eastern.
fn flights_of(event: Event) -> (List<Flight>, List<Flight>) {
  flight = Flight { start: dusk + 1h * event.slot }
  along = Flight { ..flight, begin: place(-34.0, 141.3, 100.0), end: place(-34.02, 141.7, 90.0) }
  match event.kind {
    :both => ([flight], [flight])
    :west_only => ([flight], [])
    :east_only => ([], [flight])
    :twice_in_east => ([flight], [flight, flight])
    :two_speeds =>
      ([Flight { ..flight, speed_km_s: 20.0 }], [Flight { ..flight, speed_km_s: 60.0 }])
    :shallow => ([along], [along])
    :flash => ([Flight { ..flight, end: place(-34.001, 141.5, 105.0) }], [])
  }
}

test "the report lists every streak once, and pairs just the meteors that both cameras saw" (
  events: Events,
  is_clock_off: Bool,
) with scenarios {
  wests = events.flat_map(event => flights_of(event).0)
  easts = events.flat_map(event => flights_of(event).1)
  error = if is_clock_off { 42s } else { 0s }

  // In each slot, the plain meteor's streaks pair off until one camera has none left.
  shared = List.filled_by(8, slot => {
    plain = Flight { start: dusk + 1h * slot }
    min(wests.count(each => each == plain), easts.count(each => each == plain))
  })

  is_clock_known = not is_clock_off or shared.count(count => count > 0) >= 4
  with_tool(() => {
    write_flights(wests, easts, _ => error)
    lines = run_command("west east").stdout.lines().map(line => line.words().map(word => "{word}"))
    meteors = lines.filter(words => words.get(1) == "+")
    expect meteors.size == if is_clock_known { shared.sum() } else { 0 }

    listed = meteors.flat_map(words => [words[0], words[2]])
      + lines
        .filter(words => words.get(1) is some(word) and word.starts_with("2026-"))
        .map(words => words[0])
    names = List.filled_by(wests.size, i => "W{i}") + List.filled_by(easts.size, i => "E{i}")
    expect listed.sorted() == names.sorted()

    for words in meteors {
      expect wests[number_in(words[0])] == easts[number_in(words[2])]
    }
  })
}

fn number_in(name: Str) -> Int { name[1..].to_int() else panic("that's a streak's name") }

test "with a clock that's an hour out, guesses don't read as facts" with scenarios {
  expect_golden_report("an_hour_ahead")
}

test "a meteor that both cameras recorded in pieces counts once" with scenarios {
  expect_golden_report(each("two_pieces", "three_pieces"))
}

test "one meteor in four long pieces doesn't correct the clock" with scenarios {
  expect_golden_report("four_long_pieces")
}

type PieceCount = Int where 0 <= it <= 4
type PieceCounts = List<PieceCount> where it.size <= 9

// The meteors come three to an hour, 0.3 s and 9 km apart, so their pieces are listed in among each
// other's. A fourth piece begins over 2 s after the first ends.
test "each meteor counts once, however many pieces it's in and whatever flies beside it" (
  piece_counts: PieceCounts,
) with scenarios {
  var wests = List<Streak>(), easts = List<Streak>(), endings = Map<Text, Text>()
  for i, count in piece_counts {
    longitude = 141.4 + 0.1 * F64(i % 3)
    flight = Flight {
      start: dusk + 1h * (i / 3) + 300ms * (i % 3),
      begin: place(-34.0, longitude, 105.0),
      end: place(-34.25, longitude, 80.0),
      speed_km_s: 10.0,
    }

    for piece in 0..count {
      (from, to) = (F64(piece) / 4.0, F64(piece) / 4.0 + 0.15)
      wests.push(flight.seen(sky.west, 0s, "W{i}.{piece}", from, to))
      easts.push(flight.seen(sky.east, 0s, "E{i}.{piece}", from, to))
      endings["  W{i}.{piece} + E{i}.{piece}"] = if piece == 0 {
        "Z"
      } else {
        "Z, a piece of W{i}.0 + E{i}.0"
      }
    }
  }

  with_tool(() => {
    write_streaks(wests, easts)
    lines = run_command("west east").stdout.lines().map(line => "{line}")
    expect lines.has("Shared meteors: {piece_counts.count(count => count > 0)}")
    for names, ending in endings {
      expect lines.count(line => line.starts_with(names) and line.ends_with(ending)) == 1
    }
  })
}

// How the eastern clock timed a meteor. One that's far out looks as if only one camera saw it.
table Timing | error: Duration {
  right      | 0s
  ahead      | 42s
  far_out    | 20m
}

type Timings = List<Timing> where it.size <= 10

test "a report says that its findings depend on the clocks just when there's no correction" (
  timings: Timings,
) with scenarios {
  with_tool(() => {
    write_meteors(timings.map(timing => timing.error))
    report = run_command("west east --min-pairs 2").stdout
    is_unchecked = not report.contains("is corrected to match")
    lines = report.lines()
    heading = lines.find_where(line => line.starts_with("Shared meteors:")) else panic("it's there")
    expect (lines[heading + 1]
        == "  The clocks are unchecked, so any of these may be a chance pair.")
      == (is_unchecked and report.contains(" + "))

    for line in lines.filter(each => each.contains("one camera only")) {
      expect line.ends_with(if is_unchecked { "then, if the clocks agree" } else { "then" })
    }
  })
}

test "a clock that was reset is followed, or pointed out if a part is too thin" with scenarios {
  with_tool(() => {
    write_meteors([42s, 42s, 42s, 0s, 0s, 0s, 0s])
    expect prints("", "agree: 4. On the next best gap: 3.\n  Neither stands out")
    expect prints("", "Shared meteors: 4\n  The clocks are unchecked")
    expect prints("", "may be a chance pair.\n  W3 + E3")

    write_meteors(List.filled_by(13, i => if i < 9 { 42s } else { 0s }))
    expect prints("", "in 2 parts\n") and prints("", "Shared meteors: 13\n")
  })
}

test "a clock that jumps is corrected in parts" with scenarios {
  expect_golden_report(each("one_jump", "there_and_back", "small_jump"))
}

test "either line pairs streaks between two parts, and neither does in the other" with scenarios {
  expect_golden_report("between_parts")
}

test "a pair that fits the lines of two parts goes where it's straighter" with scenarios {
  expect_golden_report("fits_both_lines")
}

test "a part of four pairs against one is doubted, and one of five isn't" with scenarios {
  expect_golden_report("barely_stands_out")
}

test "three pairs after a jump are pointed out, and corrected if three are enough" with scenarios {
  expect_golden_report("thin_stretch")
  expect_golden_report("thin_stretch", "--min-pairs 3", "min_pairs_3.txt")
}

test "a jump to or from beyond --max-offset doesn't go unmentioned" with scenarios {
  expect_golden_report(each("jump_beyond_limit", "unchecked_evening"))
}

// Something that's left unpaired, and how long before the first pair or after the last it came.
type Leftover = beyond_the_limit | west_only | east_only | flash
data Outlier { leftover: Leftover, distance: Distance, is_after: Bool }
type Outliers = List<Outlier> where it.size <= 24
type FewPairs = Int where 2 <= it <= 4

table Distance | time: Duration {
  far          | 3h
  just_over    | 1h + 1s
  just_under   | 1h - 1s
}

test "the report says where no pair checks the clock, just when enough lone streaks lie there" (
  outliers: Outliers,
  min_pairs: FewPairs,
  is_reset: Bool,
) with scenarios {
  var wests = List.filled_by(8, i => Flight { start: dusk + 1h * i })
  var easts = List.filled_by(8, i => Flight {
    start: dusk + 1h * i - if is_reset and i >= 4 { 42s } else { 0s },
  })

  var early = 0, late = 0
  for Outlier { leftover, distance, is_after } in outliers {
    flight = Flight {
      start: if is_after { dusk + 7h + distance.time } else { dusk - distance.time },
    }

    match leftover {
      :beyond_the_limit => {
        wests.push(flight)
        easts.push(Flight { start: flight.start + 20m })
      }
      :west_only => wests.push(flight)
      :east_only => easts.push(Flight { start: flight.start - 20m })
      :flash => wests.push(Flight { ..flight, end: place(-34.001, 141.5, 105.0) })
    }

    if leftover is :beyond_the_limit | :west_only and distance != :just_under {
      if is_after { late += 1 } else { early += 1 }
    }
  }

  advice = "If it may have jumped, raise --max-offset.\n"
  var ending = "On the next best gap: 0.\n"
  if early >= min_pairs {
    ending.add("  No pair checks the clock before {dusk}. {advice}")
  }

  if late >= min_pairs {
    ending.add("  No pair checks the clock after {dusk + 7h}. {advice}")
  }

  with_tool(() => {
    write_flights(wests, easts, _ => 42s)
    expect prints("--min-pairs {min_pairs}", "{ending}\nShared meteors: 8\n")
  })
}

test "two gaps that take turns aren't a jump" with scenarios {
  expect_golden_report("gaps_that_alternate")
}

test "a report with a correction doesn't advise running parts separately" with scenarios {
  expect_golden_report("nine_against_four")
}

test "five loose pairs against three don't correct the clock" with scenarios {
  expect_golden_report("five_against_three")
}

test "six pairs against four loose ones don't correct the clock" with scenarios {
  expect_golden_report("six_against_four")
}

test "a drift that's just beyond the limit isn't passed off as measured" with scenarios {
  with_tool(() => {
    write_meteors(List.filled_by(7, i => 42s + 2200ms * i))
    expect prints("", "Drift: +2.00 s an hour") and prints("", "raise --max-drift")
  })
}

test "a clock that loses 2.2 s an hour gets the advice on --max-drift too" with scenarios {
  expect_golden_report("losing_too_fast")
}

test "a drift that was measured over nine minutes is called rough" with scenarios {
  expect_golden_report("brief_run_of_pairs")
}

type Minutes = Int where 1 <= it <= 60

test "a drift is called rough just when its pairs span under 30 minutes, however long the night" (
  minutes: Minutes,
  is_drifting_fast: Bool,
) with scenarios {
  span = 1m * minutes + 30s

  // Each has its own speed, so that none pairs with another by chance.
  flights = List.filled_by(4, i => {
    Flight { start: dusk + span * i / 3, speed_km_s: 20.0 * (1.3).powi(i) }
  })

  with_tool(() => {
    write_flights(flights + [Flight { start: dusk + 5h }], flights, i => {
      42s + if is_drifting_fast { (flights[i].start - dusk) / 1700 } else { 0s }
    })

    report = run_command("west east").stdout
    drift = "  Drift: {if is_drifting_fast { "+2.00" } else { "+0.00" }} s an hour\n"
    expect report.contains(drift) and report.contains("rough") == (span < 30m)
    expect report.contains("{drift}  The pairs span under 30 minutes") == (span < 30m)
  })
}

test "with an error of nine minutes, the report says that the stations' order matters"
    with scenarios {
  expect_golden_report("nine_minutes_behind")
}

type NearAMinute = Int where 50 <= it <= 70
type HourlyDrift = Int where -2 <= it <= 2

test "the clock's section ends with advice on the order just when the error reaches a minute" (
  seconds: NearAMinute,
  drift: HourlyDrift,
  is_behind: Bool,
  is_reset: Bool,
  is_swapped: Bool,
) with scenarios {
  sizes = List.filled_by(9, i => 1s * seconds + 500ms + 1s * drift * i)
  errors = sizes.map(size => if is_behind { -size } else { size })
  (first, second) = if is_swapped { ("East", "West") } else { ("West", "East") }
  advice = "  If it's {first}'s clock that's off, name {second} first. The paths depend on it.\n"
  is_due = sizes.any(size => size >= 1m)
  with_tool(() => {
    write_meteors(errors + List.filled(if is_reset { 4 } else { 0 }, 0s))
    report = run_command("{first} {second}".lower_ascii()).stdout
    expect report.contains("is corrected to match") and not report.contains("reset")
    expect report.contains("{advice}\nShared meteors") == is_due
    expect report.contains("clock that's off") == is_due
  })
}

test "a clock that's an hour out isn't just put down to a reset" with scenarios {
  with_tool(() => {
    // These are 20 minutes and a few seconds apart, so that unrelated ones make chance pairs.
    flights = List.filled_by(16, i => Flight { start: dusk + 20m * i + 30s * (i % 2) })
    write_flights(flights, flights, _ => 1h)
    expect prints("", "Neither stands out") and prints("", "raise --max-offset")
  })
}

// Ten meteors in 6 hours, each at its own speed. A busy night also has two gaps that each recur
// four times by chance. They're 45 s past a minute, which a clock that starts 15 s past one can't
// reach within the limit on drift.
fn write_drifting_night(offset: Duration, hourly_drift: Duration, is_busy: Bool) {
  flights = List.filled_by(if is_busy { 18 } else { 10 }, i => {
    Flight { start: dusk + 40m * i, speed_km_s: 12.0 * (1.2).powi(i % 10) }
  })

  write_flights(flights, flights, i => {
    if i < 10 { offset + hourly_drift * i * 2 / 3 } else { 105s + 2m * (i % 2) }
  })
}

test "the report names each option whose limit the clock is beyond, and none if all is well" (
  minutes: i8,
  drift: i8,
  is_busy: Bool,
) with scenarios {
  offset = 1m * Int(minutes) + 15s
  hourly_drift = 70ms * Int(drift)
  with_tool(() => {
    write_drifting_night(offset, hourly_drift, is_busy)
    report = run_command("west east").stdout
    if offset.abs() > 10m { expect report.contains("apart, raise --max-offset") }
    if hourly_drift.abs() > 2s { expect report.contains("raise --max-drift") }
    if offset.abs() <= 10m and hourly_drift.abs() <= 2s {
      // If the earlier chance gap is the one that's pointed out, the later leaves four lone
      // streaks.
      unchecked = report.count("4 pairs from 2026-12-14T18:40")
      expect report.contains("Shared meteors: 10") and report.count("raise") == unchecked
      expect report.count("No pair checks the clock after") == unchecked
    }
  })
}

test "a fireball of 10.5 s is given its partner, and isn't called an aircraft" with scenarios {
  expect_golden_report("long_fireball")
}

test "a named pair is listed with its own gap, whatever the clock says" with scenarios {
  (night, options) = each(
    ("one_fireball", "--pair A2+B1"),
    ("three_pairs_behind", "--pair 'A3 + B3' --pair A1+B1"),
    ("one_mistimed", "--pair A3+B3 --pair A5+B5"),
    ("pieces_an_hour_behind", "--pair A1+B1 --pair A2+B2"),
  )

  expect_golden_report(night, options, "by_hand.txt")
}

test "a named pair doesn't count toward a thin stretch" with scenarios {
  expect_golden_report("thin_stretch", "--pair A8+B8", "by_hand.txt")
}

test "a named pair has the same path even if the second clock lost its date" with scenarios {
  date = each("2026-12-13", "2016-01-01", "1970-01-01", "0001-01-01", "9999-12-31")
  with_tool(() => {
    write_file("west", golden_file("one_fireball", "alpha.csv"))
    write_file("east", golden_file("one_fireball", "beta.csv").replace("2026-12-14", date))
    expect prints(
      "--pair A2+B1",
      """
        from 100.0 km over 34.600°S 141.300°E to 86.5 km over 34.463°S 141.348°E
            30.0 km/s for 0.70 s, radiant RA 339.5° Dec -76.3°, planes cross at 71°
        """,
    )
  })
}

test "a pair that's named twice is listed once" with scenarios {
  expect_golden_report("one_fireball", "--pair A2+B1 --pair ' A2 +B1 '", "by_hand.txt")
}

test "a pair's name is split at its first +, and keeps the spaces inside a name" with scenarios {
  with_tool(() => {
    write_streaks([Flight {}.seen(sky.west, 0s, "a b")], [Flight {}.seen(sky.east, 1h, "c+d")])
    expect prints("--pair 'a b+c+d'", "  a b + c+d at ")
  })
}

fn refused_pair(message: Str) -> CommandResult {
  CommandResult { exit_code: 2, stderr: "meteors: --pair: {message}\n" }
}

test "a pair with no +, or with a name that its station lacks, is a bad option" with scenarios {
  (value, message) = each(
    ("A2", "must be two streaks' names with a + between, like A2+B1 (see --help)"),
    ("A2+B9", `Beta has no streak called "B9"`),
    ("B1+A2", `Alpha has no streak called "B1"`),
    ("A2+", `Beta has no streak called ""`),
    ("'A2+\u{1b}[2J'", `Beta has no streak called "\x1b[2J"`),
  )

  with_tool(() => {
    expect run_on_golden("one_fireball", "--pair {value}") == refused_pair(message)
  })
}

test "a streak can't be named with two partners, though it fits both" with scenarios {
  with_tool(() => {
    write_meteors([0s, 0s])
    expect run_command("west east --pair W0+E1 --pair W0+E0")
      == refused_pair("West's W0 can't be in two pairs")
    expect run_command("west east --pair W0+E1 --pair W1+E1")
      == refused_pair("East's E1 can't be in two pairs")
  })
}

test "a named pair that fails the geometry is refused, with the reason" with scenarios {
  flash = Flight { end: place(-34.001, 141.5, 105.0) }
  (options, message) = each(
    (
      "W0+E0 --min-angle 75",
      "W0 can't be paired with E0 (too shallow: its plane crosses E0's at only 70.4°)",
    ),
    ("W0+E1", "W0 can't be paired with E1 (can't be checked: E1 is too short or crooked)"),
    ("W1+E0", "E0 can't be paired with W1 (can't be checked: W1 is too short or crooked)"),
    ("W0+E2", "W0 can't be paired with E2 (coincidence with E2: their speeds disagree)"),
  )

  with_tool(() => {
    write_flights([Flight {}, flash], [Flight {}, flash, Flight { speed_km_s: 60.0 }], _ => 42s)
    expect run_command("west east --pair {options}") == refused_pair(message)
  })
}

// A meteor that both cameras saw, and whether the operator names it.
data Sighting { timing: Timing, is_named: Bool }
type Sightings = List<Sighting> where it.size <= 10

// Both warnings that the clock "may have jumped" go by the streaks that are left unpaired.
fn correction_lines(report: Str) -> List<Text> {
  lines = report.cut_text("Shared meteors").0.lines()
  lines.filter(line => not line.contains("may have jumped")).map(line => "{line}")
}

test "naming pairs marks just those, and leaves the correction and the other pairs alone" (
  sightings: Sightings,
) with scenarios {
  var options = ""
  for i, sighting in reverse sightings {
    if sighting.is_named { options.add(" --pair W{i}+E{i}") }
  }

  with_tool(() => {
    write_meteors(sightings.map(sighting => sighting.timing.error))
    before = run_command("west east --min-pairs 2").stdout
    after = run_command("west east --min-pairs 2{options}").stdout
    expect correction_lines(after) == correction_lines(before)
    for i, sighting in sightings {
      line_before = before.lines().first_where(line => line.starts_with("  W{i} "))
        else panic("every streak is listed")
      [line] = after.lines().filter(each => each.starts_with("  W{i} "))
        else panic("every streak is listed once")
      expect after.contains("\n  E{i} ") != line.contains(" + ")
      if sighting.is_named {
        gap = sighting.timing.error.seconds()
        expect line.starts_with("  W{i} + E{i} at ")
          and line.contains("Z, paired by hand with the second clock {gap}.00 s ")
      } else if line.contains(" + ") or line_before.contains(" + ") {
        expect line == line_before
      }
    }
  })
}

test "a streak whose partner was named with another is a duplicate" with scenarios {
  with_tool(() => {
    write_flights([Flight {}], [Flight {}, Flight { start: dusk + 2s }], _ => 0s)
    report = run_command("west east --pair W0+E1").stdout
    expect report.contains("Shared meteors: 1\n") and report.contains("  W0 + E1 at ")
    expect report.ends_with(
      "  E0  2026-12-14T12:00:00.000Z  duplicate: W0 is paired by hand with another streak\n"
    )
  })
}

test "at either station, only a duplicate whose own partner was named is told so" with scenarios {
  arguments = each("west east --pair W0+E1", "east west --pair E1+W0")
  later = Flight { start: dusk + 1h }
  with_tool(() => {
    write_flights(
      [Flight {}, later],
      [Flight {}, Flight { start: dusk + 2s }, later, later],
      _ => 0s,
    )
    report = run_command(arguments).stdout
    expect report.contains("duplicate: W0 is paired by hand with another streak\n")
    expect report.contains("duplicate: W1 fits another streak better\n")
  })
}

test "a duplicate isn't told that a streak which was only named fits better" with scenarios {
  expect_golden_report("partner_named", "--pair A2+B5", "by_hand.txt")
}

test "each option takes effect" with scenarios {
  with_tool(() => {
    write_meteors([42s, 43s, 44s, 45s])
    expect prints("", "Shared meteors: 4")
    for option in ["--min-pairs 5", "--max-offset 43s", "--max-drift 0", "--min-angle 75"] {
      expect prints(option, "Shared meteors: 0")
    }

    expect prints("--max-drift 0 --tolerance 2s", "Shared meteors: 4")
  })
}

test "the whole report follows the limits that the options set" with scenarios {
  (night, options) = each(
    ("wide_limits", "--max-offset 2h --max-drift 6"),
    ("loose_timing", "--tolerance 2s"),
    ("narrow_crossing", "--min-angle 17"),
  )

  expect_golden_report(night, options)
}

test "the defaults are README.md's" with scenarios {
  with_tool(() => {
    help = run_command("--help").stdout
    for words in [
      "for (600s by", "hour (2 by", "clock (500ms by", "needs (4 by", "degrees (10 by",
    ] {
      expect help.contains(words)
    }
  })
}

test "each option's range is README.md's" with scenarios {
  // The value at one end of the range, some that are beyond it, and why those are refused.
  (option, inside, outside, message) = each(
    ("--max-offset", "0s", "-1ms", "has to be a length of time"),
    ("--max-offset", "24h", "86401s 25h", "must be from 0s to 24h"),
    ("--max-drift", "0", "-0.1", "must be from 0 to 60"),
    ("--max-drift", "60", "60.1 61", "must be from 0 to 60"),
    ("--tolerance", "10ms", "9ms 0s", "must be from 10ms to 1m"),
    ("--tolerance", "1m", "61s", "must be from 10ms to 1m"),
    ("--min-pairs", "2", "1", "must be at least 2"),
    ("--min-angle", "1", "0.9 0", "must be from 1 to 90"),
    ("--min-angle", "90", "90.1", "must be from 1 to 90"),
  )

  command = "west east {option}{each("=", " ")}"
  with_tool(() => {
    write_meteors([0s, 0s])
    expect run_command("{command}{inside}").exit_code == 0
    for value in outside.words() {
      refusal = run_command("{command}{value}")
      expect refusal.exit_code == 2 and refusal.stderr.contains(message)
    }
  })
}

test "a file that was saved from a spreadsheet is read" with scenarios {
  expect_golden_report("from_a_spreadsheet")
}

test "a bad file exits with 1, and a missing one or a bad command line with 2" with scenarios {
  with_tool(() => {
    write_streaks([], [])
    write_file("bad", station_file("Bad", "x", []))
    expect run_command("west bad") == CommandResult {
      exit_code: 1,
      stderr: "meteors: bad: line 3: longitude must be a number from -180 to 180\n",
    }

    expect run_command("west x")
      == CommandResult { exit_code: 2, stderr: "meteors: x: no such file or folder\n" }
    expect run_command("west").exit_code == 2
  })
}

test "a row that's repeated stops the run, and both of its lines are named" with scenarios {
  with_tool(() => {
    expect run_on_golden("repeated_row", "") == CommandResult {
      exit_code: 1,
      stderr: "meteors: beta.csv: line 18: this streak already has a row for this time, on line 6\n",
    }
  })
}

test "a name can't control the terminal" with scenarios {
  with_tool(() => {
    sly = "\u{1b}[2J"
    write_file("east", station_file(sly, "142", [Flight {}.seen(sky.east, name: sly)]))
    write_file("west", station_file("West", "141", [Flight {}.seen(sky.west)]))
    option = each("", "--min-angle 75")
    expect prints(option, "  \u{fffd}[2J at") and not prints(option, "\u{1b}")
  })
}

test "a reader that goes away ends the tool with 141" with scenarios {
  with_tool(() => {
    write_streaks([], [])
    process = start_command("west east")
    process.close_output()
    expect process.wait_for_exit(1m) == 141
  })
}
