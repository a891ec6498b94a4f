// When a report warns that the clock's correction may be wrong or missing, and what it advises.
import server/scenarios { run_command }
import ../main { with_tool }
import ../sky { Flight, dusk, place }
import ./harness { Timing, expect_golden_report, prints, write_flights, write_meteors }

test "with a clock that's an hour out, guesses don't read as facts" with scenarios {
  expect_golden_report("an_hour_ahead")
}

type Timings = List<Timing> where it.size <= 10

test "a report says that its findings depend on the clocks just when there's no correction" (
  timings: Timings,
) with scenarios {
  with_tool(() => {
    write_meteors(timings.map(timing => timing.error))
    report = run_command("west east --min-pairs 2").stdout
    is_unchecked = not report.contains("is corrected to match")
    lines = report.lines()
    heading = lines.find_where(line => line.starts_with("Shared meteors:")) else panic("it's there")
    expect (lines[heading + 1]
        == "  The clocks are unchecked, so any of these may be a chance pair.")
      == (is_unchecked and report.contains(" + "))

    for line in lines.filter(each => each.contains("one camera only")) {
      expect line.ends_with(if is_unchecked { "then, if the clocks agree" } else { "then" })
    }
  })
}

test "a part of four pairs against one is doubted, and one of five isn't" with scenarios {
  expect_golden_report("barely_stands_out")
}

test "three pairs after a jump are pointed out, and corrected if three are enough" with scenarios {
  expect_golden_report("thin_stretch")
  expect_golden_report("thin_stretch", "--min-pairs 3", "min_pairs_3.txt")
}

test "a jump to or from beyond --max-offset doesn't go unmentioned" with scenarios {
  expect_golden_report(each("jump_beyond_limit", "unchecked_evening"))
}

// Something that's left unpaired, and how long before the first pair or after the last it came.
type Leftover = beyond_the_limit | west_only | east_only | flash
data Outlier { leftover: Leftover, distance: Distance, is_after: Bool }
type Outliers = List<Outlier> where it.size <= 24
type FewPairs = Int where 2 <= it <= 4

table Distance | time: Duration {
  far          | 3h
  just_over    | 1h + 1s
  just_under   | 1h - 1s
}

test "the report says where no pair checks the clock, just when enough lone streaks lie there" (
  outliers: Outliers,
  min_pairs: FewPairs,
  is_reset: Bool,
) with scenarios {
  var wests = List.filled_by(8, i => Flight { start: dusk + 1h * i })
  var easts = List.filled_by(8, i => Flight {
    start: dusk + 1h * i - if is_reset and i >= 4 { 42s } else { 0s },
  })

  var early = 0, late = 0
  for Outlier { leftover, distance, is_after } in outliers {
    flight = Flight {
      start: if is_after { dusk + 7h + distance.time } else { dusk - distance.time },
    }

    match leftover {
      :beyond_the_limit => {
        wests.push(flight)
        easts.push(Flight { start: flight.start + 20m })
      }
      :west_only => wests.push(flight)
      :east_only => easts.push(Flight { start: flight.start - 20m })
      :flash => wests.push(Flight { ..flight, end: place(-34.001, 141.5, 105.0) })
    }

    if leftover is :beyond_the_limit | :west_only and distance != :just_under {
      if is_after { late += 1 } else { early += 1 }
    }
  }

  advice = "If it may have jumped, raise --max-offset.\n"
  var ending = "On the next best gap: 0.\n"
  if early >= min_pairs {
    ending.add("  No pair checks the clock before {dusk}. {advice}")
  }

  if late >= min_pairs {
    ending.add("  No pair checks the clock after {dusk + 7h}. {advice}")
  }

  with_tool(() => {
    write_flights(wests, easts, _ => 42s)
    expect prints("--min-pairs {min_pairs}", "{ending}\nShared meteors: 8\n")
  })
}

test "a report with a correction doesn't advise running parts separately" with scenarios {
  expect_golden_report("nine_against_four")
}

test "a drift that's just beyond the limit isn't passed off as measured" with scenarios {
  with_tool(() => {
    write_meteors(List.filled_by(7, i => 42s + 2200ms * i))
    expect prints("", "Drift: +2.00 s an hour") and prints("", "raise --max-drift")
  })
}

test "a clock that loses 2.2 s an hour gets the advice on --max-drift too" with scenarios {
  expect_golden_report("losing_too_fast")
}

test "a drift that was measured over nine minutes is called rough" with scenarios {
  expect_golden_report("brief_run_of_pairs")
}

type Minutes = Int where 1 <= it <= 60

test "a drift is called rough just when its pairs span under 30 minutes, however long the night" (
  minutes: Minutes,
  is_drifting_fast: Bool,
) with scenarios {
  span = 1m * minutes + 30s

  // Each has its own speed, so that none pairs with another by chance.
  flights = List.filled_by(4, i => {
    Flight { start: dusk + span * i / 3, speed_km_s: 20.0 * (1.3).powi(i) }
  })

  with_tool(() => {
    write_flights(flights + [Flight { start: dusk + 5h }], flights, i => {
      42s + if is_drifting_fast { (flights[i].start - dusk) / 1700 } else { 0s }
    })

    report = run_command("west east").stdout
    drift = "  Drift: {if is_drifting_fast { "+2.00" } else { "+0.00" }} s an hour\n"
    expect report.contains(drift) and report.contains("rough") == (span < 30m)
    expect report.contains("{drift}  The pairs span under 30 minutes") == (span < 30m)
  })
}

test "with an error of nine minutes, the report says that the stations' order matters"
    with scenarios {
  expect_golden_report("nine_minutes_behind")
}

type NearAMinute = Int where 50 <= it <= 70
type HourlyDrift = Int where -2 <= it <= 2

test "the clock's section ends with advice on the order just when the error reaches a minute" (
  seconds: NearAMinute,
  drift: HourlyDrift,
  is_behind: Bool,
  is_reset: Bool,
  is_swapped: Bool,
) with scenarios {
  sizes = List.filled_by(9, i => 1s * seconds + 500ms + 1s * drift * i)
  errors = sizes.map(size => if is_behind { -size } else { size })
  (first, second) = if is_swapped { ("East", "West") } else { ("West", "East") }
  advice = "  If it's {first}'s clock that's off, name {second} first. The paths depend on it.\n"
  is_due = sizes.any(size => size >= 1m)
  with_tool(() => {
    write_meteors(errors + List.filled(if is_reset { 4 } else { 0 }, 0s))
    report = run_command("{first} {second}".lower_ascii()).stdout
    expect report.contains("is corrected to match") and not report.contains("reset")
    expect report.contains("{advice}\nShared meteors") == is_due
    expect report.contains("clock that's off") == is_due
  })
}

test "a clock that's an hour out isn't just put down to a reset" with scenarios {
  with_tool(() => {
    // These are 20 minutes and a few seconds apart, so that unrelated ones make chance pairs.
    flights = List.filled_by(16, i => Flight { start: dusk + 20m * i + 30s * (i % 2) })
    write_flights(flights, flights, _ => 1h)
    expect prints("", "Neither stands out") and prints("", "raise --max-offset")
  })
}

// Ten meteors in 6 hours, each at its own speed. A busy night also has two gaps that each recur
// four times by chance. They're 45 s past a minute, which a clock that starts 15 s past one can't
// reach within the limit on drift.
fn write_drifting_night(offset: Duration, hourly_drift: Duration, is_busy: Bool) {
  flights = List.filled_by(if is_busy { 18 } else { 10 }, i => {
    Flight { start: dusk + 40m * i, speed_km_s: 12.0 * (1.2).powi(i % 10) }
  })

  write_flights(flights, flights, i => {
    if i < 10 { offset + hourly_drift * i * 2 / 3 } else { 105s + 2m * (i % 2) }
  })
}

test "the report names each option whose limit the clock is beyond, and none if all is well" (
  minutes: i8,
  drift: i8,
  is_busy: Bool,
) with scenarios {
  offset = 1m * Int(minutes) + 15s
  hourly_drift = 70ms * Int(drift)
  with_tool(() => {
    write_drifting_night(offset, hourly_drift, is_busy)
    report = run_command("west east").stdout
    if offset.abs() > 10m { expect report.contains("apart, raise --max-offset") }
    if hourly_drift.abs() > 2s { expect report.contains("raise --max-drift") }
    if offset.abs() <= 10m and hourly_drift.abs() <= 2s {
      // If the earlier chance gap is the one that's pointed out, the later leaves four lone
      // streaks.
      unchecked = report.count("4 pairs from 2026-12-14T18:40")
      expect report.contains("Shared meteors: 10") and report.count("raise") == unchecked
      expect report.count("No pair checks the clock after") == unchecked
    }
  })
}
