import ./sky { Flight, east }

test "each reason has its own words, and names the right partner" {
  streaks = ["E0", "E1"].map(name => Flight {}.seen(east, name: name))
  other = Station { name: "East", place: east, streaks }
  cases: List<(Reason, Str)> = [
    (:partner_taken(1), "duplicate: E1 fits another streak better"),
    (:partner_named(1), "duplicate: E1 is paired by hand with another streak"),
    (:below_horizon, "below the horizon: check the station's position and clock"),
    (:aircraft, "aircraft or satellite: slow or long-lasting"),
    (:insect, "insect: crooked, or too fast for a meteor"),
    (:too_short, "too short to measure"),
    (:mistimed(1, 800ms), "mistimed: would fit E1, but is 0.80 s out"),
    (:clock_unknown(1, -2s), "clock unknown: would fit E1 if the second clock were 2.00 s behind"),
    (:alone, "one camera only: East recorded nothing then"),
    (:rejected(1, :no_plane), "can't be checked: E1 is too short or crooked"),
    (:rejected(1, :shallow(9.24)), "too shallow: its plane crosses E1's at only 9.2°"),
    (:rejected(1, :head_on), "too shallow: with E1, the path is seen almost head-on"),
    (:rejected(1, :never_meet), "coincidence with E1: the sight lines don't meet"),
    (:rejected(1, :opposite_ways), "coincidence with E1: they run in opposite directions"),
    (
      :rejected(1, :different_stretches),
      "coincidence with E1: they cover different stretches of the path",
    ),
    (:rejected(1, :different_speeds), "coincidence with E1: their speeds disagree"),
    (:rejected(1, :height(11.0)), "coincidence with E1: they meet at a height of 11.0 km"),
    (:rejected(1, :speed(7.6)), "coincidence with E1: they give a speed of 7.6 km/s"),
    (:rejected(1, :climbing), "coincidence with E1: the path would climb"),
  ]

  corrected = Estimate.corrected([sky.part(0h, 1h, 0.0, 0.0)])
  uncorrected = each(Estimate.too_few(0), :unclear(4, 4))
  for (reason, words) in cases {
    expect reason_text(reason, other, corrected) == words
    expect reason_text(reason, other, uncorrected)
      == if reason is :alone { "{words}, if the clocks agree" } else { "{words}" }
  }
}

fn section_of(parts: List<Part>, left_out: [Fit] = [], lone_starts: [Moment] = []) -> Text {
  correction_section(
    Station { name: "West", place: sky.west, streaks: [] },
    Station { name: "East", place: east, streaks: [] },
    parts,
    warnings.about(parts, left_out, lone_starts, sky.usual),
  )
}

// The clock's section for a correction whose error goes from `from` to `to` seconds over `span`.
fn section_for(span: Duration, from: F64, to: F64) -> Text {
  section_of([sky.part(0s, span, from, to)])
}

test "each part has its own lines, and a jump is measured midway between two" {
  parts = [
    sky.part(0h, 1h, 70.0, 71.0),
    Part { ..sky.part(3h, 3h + 15m, 80.0, 79.0), rival: 1 },
    sky.part(3h + 45m, 5h, 0.0, 0.0),
  ]

  expect section_of(parts) == """
    Clock: East is corrected to match West, in 3 parts
      70.00 s ahead at 2026-12-14T12:00:00.000Z
      71.00 s ahead at 2026-12-14T13:00:00.000Z
      Drift: +1.00 s an hour
      Independent pairs that agree: 4. On the next best gap: 0.
      Jump: 12.00 s forward, between 2026-12-14T13:00:00.000Z and 2026-12-14T15:00:00.000Z
      80.00 s ahead at 2026-12-14T15:00:00.000Z
      79.00 s ahead at 2026-12-14T15:15:00.000Z
      Drift: -4.00 s an hour
      The pairs span under 30 minutes, so the drift is rough. Meteors far from them may be missed.
      If the drift may be over 2 s an hour, raise --max-drift.
      Independent pairs that agree: 4. On the next best gap: 1.
      This part barely stands out, so it and its meteors may be chance.
      Jump: 78.00 s back, between 2026-12-14T15:15:00.000Z and 2026-12-14T15:45:00.000Z
      0.00 s ahead at 2026-12-14T15:45:00.000Z
      0.00 s ahead at 2026-12-14T17:00:00.000Z
      Drift: +0.00 s an hour
      Independent pairs that agree: 4. On the next best gap: 0.
      If it's West's clock that's off, name East first. The paths depend on it.

    """
}

test "any part that barely stands out is doubted under its counts, unless it's the only one" {
  // For each count of the next best gap's pairs, the most that are still doubted.
  (rival, most_doubted) = each((0, 0), (1, 4), (2, 8), (3, 9), (4, 9), (5, 0))
  count = each(1..=3)
  at = each(0..count)
  for pairs in max(2, 2 * rival + 1)..=21 {
    var parts = List.filled_by(count, i => sky.part(2h * i, 2h * i + 1h, F64(9 * i), F64(9 * i)))
    parts[at].fit.support = List.filled(pairs, parts[at].fit.support[0])
    parts[at].rival = rival
    section = section_of(parts)
    doubts = if count > 1 and pairs <= most_doubted { 1 } else { 0 }
    expect section.count("barely") == doubts
    expect section.count(
      "agree: {pairs}. On the next best gap: {rival}.\n"
        + "  This part barely stands out, so it and its meteors may be chance.\n"
    ) == doubts
  }
}

test "thin stretches come after the last part, and before the advice on the stations' order" {
  left_out = [sky.part(0h, 1h, 0.0, 0.0).fit, sky.part(4h, 5h, 0.0, 0.0).fit]
  lines = section_of([sky.part(2h, 3h, 70.0, 70.0)], left_out).lines().map(line => "{line}")
  expect lines[4].starts_with("  Independent pairs")
  expect lines[5].starts_with("  The clock may have jumped: 4 pairs from 2026-12-14T12:00:00.000Z")
  expect lines[6].starts_with("  The clock may have jumped: 4 pairs from 2026-12-14T16:00:00.000Z")
  expect lines[7..] is [last] and last.ends_with("The paths depend on it.")
}

test "the unchecked ends come in order, between the thin stretches and the advice on the order" {
  lone_starts = List.filled(3, sky.dusk + 9h) + List.filled(3, sky.dusk)
  left_out = [sky.part(4h, 5h, 0.0, 0.0).fit]
  expect section_of([sky.part(2h, 3h, 70.0, 70.0)], left_out, lone_starts).ends_with("""
    and are left out.
      No pair checks the clock before 2026-12-14T14:00:00.000Z. If it may have jumped, raise --max-offset.
      No pair checks the clock after 2026-12-14T15:00:00.000Z. If it may have jumped, raise --max-offset.
      If it's West's clock that's off, name East first. The paths depend on it.

    """)
}

test "lone streaks that are just an hour from the pairs don't count" {
  (start, is_counted) = each((1h - 1ms, true), (1h, false), (4h, false), (4h + 1ms, true))
  section = section_of([sky.part(2h, 3h, 0.0, 0.0)], [], List.filled(3, sky.dusk + start))
  expect section.contains("No pair checks") == is_counted
}

test "pairs that span just 30 minutes are enough for the drift" {
  expect section_for(30m - 1ms, 42.0, 42.0).contains("rough")
  expect not section_for(30m, 42.0, 42.0).contains("rough")
}

test "an error of just 60 s at either end gets the advice on the stations' order" {
  way = each(1.0, -1.0)
  (from, to) = each((60.0, 59.0), (59.0, 60.0))
  expect section_for(1024s, from * way, to * way).ends_with("The paths depend on it.\n")
  expect not section_for(1024s, 59.999 * way, 59.999 * way).contains("The paths depend")
}

test "a name in that advice can't control the terminal" {
  sly = Station { name: "\u{1b}[2J", place: east, streaks: [] }
  expect not order_advice(sly, sly).contains("\u{1b}")
}

test "a place is written for any quarter of the globe" {
  expect place_text(sky.place(0.5, -0.5, 0.0)) == "0.500°N 0.500°W"
  expect place_text(sky.place(-0.5, 0.5, 0.0)) == "0.500°S 0.500°E"
}

test error_text {
  10ms  => "0.01 s ahead"
  -10ms => "0.01 s behind"
}

test signed {
  0.25, 2   => "+0.25"
  -0.25, 2  => "-0.25"
  -0.004, 2 => "+0.00"
}
