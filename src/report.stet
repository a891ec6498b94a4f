// Writes what was found, for a person to read.
import printf
import time
import unicode
import ./by_hand { Refusal }
import ./clock { Estimate, Fit, Part }
import ./earth { Place }
import ./limits { Limits, MaxDrift }
import ./pairing { Pair, Pairing }
import ./pieces
import ./station { Station }
import ./trajectory { Rejection }
import ./unpaired { Reason, Unpaired }
import ./warnings { PartWarnings, Warnings }

pub fn text(first: Station, second: Station, found: Pairing, limits: Limits) -> Text {
  first_unpaired = unpaired.list(:first, first, found, limits.tolerance)
  second_unpaired = unpaired.list(:second, second, found, limits.tolerance)
  clock_section = match found.clock {
    :corrected(parts) => {
      lone_starts = unpaired.lone_starts(first, first_unpaired)
      due = warnings.about(parts, found.left_out, lone_starts, limits)
      correction_section(first, second, parts, due)
    }
    :too_few(pairs) => too_few_section(pairs, limits)
    :unclear(pairs, rival) => unclear_section(pairs, rival, limits)
  }

  sections = [
    stations_section(first, second),
    clock_section,
    meteors_section(first, second, found),
    unpaired_section(first, second, first_unpaired, found.clock),
    unpaired_section(second, first, second_unpaired, found.clock),
  ]

  sections.join("\n")
}

fn stations_section(first: Station, second: Station) -> Text {
  apart = (first.place.position() - second.place.position()).length()
  "Stations, {apart.to_fixed(0)} km apart\n{station_line(first)}{station_line(second)}"
}

fn station_line(station: Station) -> Text {
  count = station.streaks.size.with_noun("streak", "streaks")
  "  {safe(station.name)} at {place_text(station.place)}: {count}\n"
}

const no_correction_heading = "Clock: not corrected, so both are taken as they are\n"

fn too_few_section(pairs: Int, limits: Limits) -> Text {
  no_correction_heading
    + "  Independent pairs that agree: {pairs}. A correction needs {limits.min_pairs}.\n"
    + limits_advice(limits)
}

fn unclear_section(pairs: Int, rival: Int, limits: Limits) -> Text {
  no_correction_heading
    + counts_line(pairs, rival)
    + "  Neither stands out, so they may be chance.\n"
    + limits_advice(limits)
    + "  If a clock was reset in the night, run the parts before and after separately.\n"
}

fn correction_section(first: Station, second: Station, parts: [Part], due: Warnings) -> Text {
  count = if parts.size > 1 { ", in {parts.size} parts" } else { "" }
  var section = "Clock: {safe(second.name)} is corrected to match {safe(first.name)}{count}\n"
  for i, part in parts {
    if i > 0 { section.add(jump_line(parts[i - 1].fit, part.fit)) }
    section.add(part_lines(part, due.by_part[i]))
  }

  for group in due.left_out { section.add(left_out_line(group)) }
  if due.unchecked_before is some(from) { section.add(unchecked_line("before", from)) }
  if due.unchecked_after is some(to) { section.add(unchecked_line("after", to)) }
  if due.is_error_large { section.add(order_advice(first, second)) }
  section
}

fn counts_line(pairs: Int, rival: Int) -> Text {
  "  Independent pairs that agree: {pairs}. On the next best gap: {rival}.\n"
}

// A clock that's beyond either limit leaves too few pairs on a quiet night, and only chance ones on
// a busy night.
fn limits_advice(limits: Limits) -> Text {
  "  If the clocks may be over {limits.max_offset} apart, raise --max-offset.\n"
    + drift_advice(limits.max_drift)
}

fn drift_advice(max_drift: MaxDrift) -> Text {
  "  If the drift may be over {max_drift} s an hour, raise --max-drift.\n"
}

fn rough_drift_warning() -> Text {
  "  The pairs span under {warnings.min_span_for_drift.seconds() / 60} minutes, "
    + "so the drift is rough. Meteors far from them may be missed.\n"
}

const chance_part_warning = "  This part barely stands out, so it and its meteors may be chance.\n"

fn order_advice(first: Station, second: Station) -> Text {
  "  If it's {safe(first.name)}'s clock that's off, name {safe(second.name)} first. "
    + "The paths depend on it.\n"
}

// Gives the error at the first and last pairs, since it's only measured between them.
fn part_lines(part: Part, due: PartWarnings) -> Text {
  fit = part.fit
  from = fit.start()
  to = fit.end()
  "  {error_text(fit.line.at(from))} at {time.format_ms(from)}\n"
    + "  {error_text(fit.line.at(to))} at {time.format_ms(to)}\n"
    + "  Drift: {signed(fit.line.drift * 3600.0, 2)} s an hour\n"
    + (if due.is_drift_rough { rough_drift_warning() } else { "" })
    + (if due.drift_limit_reached is some(max_drift) { drift_advice(max_drift) } else { "" })
    + counts_line(fit.support.size, part.rival)
    + (if due.may_be_chance { chance_part_warning } else { "" })
}

fn jump_line(before: Fit, after: Fit) -> Text {
  jump = before.jump_to(after)
  "  Jump: {seconds_text(jump.abs())} {if jump > 0s { "forward" } else { "back" }}, "
    + "between {time.format_ms(before.end())} and {time.format_ms(after.start())}\n"
}

fn left_out_line(group: Fit) -> Text {
  "  The clock may have jumped: {group.support.size} pairs from {time.format_ms(group.start())} "
    + "to {time.format_ms(group.end())} agree on another gap, and are left out.\n"
}

fn unchecked_line(side: Str, pair_time: Moment) -> Text {
  "  No pair checks the clock {side} {time.format_ms(pair_time)}. "
    + "If it may have jumped, raise --max-offset.\n"
}

fn error_text(error: Duration) -> Text {
  "{seconds_text(error.abs())} {if error < 0s { "behind" } else { "ahead" }}"
}

fn meteors_section(first: Station, second: Station, found: Pairing) -> Text {
  first_pieces = pieces.first_pieces(found.pairs.map(pair => pair.path))
  var section = "Shared meteors: {first_pieces.count(each => each is none)}\n"
  if found.clock is not :corrected(..) and not found.pairs.is_empty() {
    section.add("  The clocks are unchecked, so any of these may be a chance pair.\n")
  }

  for i, pair in found.pairs {
    path = pair.path
    section.add("  {pair_text(first, second, pair)} at {time.format_ms(path.start)}")
    if pair.is_by_hand {
      section.add(", paired by hand with the second clock {error_text(path.gap)}")
    }

    if first_pieces[i] is some(above) {
      section.add(", a piece of {pair_text(first, second, found.pairs[above])}")
    }

    section.add("\n    from {point_text(path.begin)} to {point_text(path.end)}\n")
    section.add("    {path.speed_km_s.to_fixed(1)} km/s for {seconds_text(path.duration)}, ")
    section.add("radiant RA {path.radiant.ra.to_fixed(1)}° Dec {signed(path.radiant.dec, 1)}°, ")
    section.add("planes cross at {path.plane_angle.to_fixed(0)}°\n")
  }

  section
}

fn pair_text(first: Station, second: Station, pair: Pair) -> Text {
  "{safe(first.streaks[pair.first].name)} + {safe(second.streaks[pair.second].name)}"
}

fn unpaired_section(own: Station, other: Station, entries: [Unpaired], estimate: Estimate) -> Text {
  var rows = List<List<Text>>()
  for entry in entries {
    streak = own.streaks[entry.streak]
    reason = reason_text(entry.reason, other, estimate)
    rows.push(["  {streak.name}", time.format_ms(streak.start()), reason])
  }

  "Unpaired at {safe(own.name)}, by its own clock: {entries.size}\n{unicode.format_table(rows, [])}"
}

fn reason_text(reason: Reason, other: Station, estimate: Estimate) -> Text {
  match reason {
    :partner_taken(partner) => "duplicate: {other.streaks[partner].name} fits another streak better"
    :partner_named(partner) =>
      "duplicate: {other.streaks[partner].name} is paired by hand with another streak"
    :below_horizon => "below the horizon: check the station's position and clock"
    :aircraft => "aircraft or satellite: slow or long-lasting"
    :insect => "insect: crooked, or too fast for a meteor"
    :too_short => "too short to measure"
    :rejected(partner, why) => rejection_text(why, other.streaks[partner].name)
    :mistimed(partner, miss) =>
      "mistimed: would fit {other.streaks[partner].name}, but is {seconds_text(miss)} out"
    :clock_unknown(partner, gap) => "clock unknown: would fit {other.streaks[partner].name} if the second clock were {error_text(gap)}"
    :alone => "one camera only: {other.name} recorded nothing then"
      + if estimate is :corrected(..) { "" } else { ", if the clocks agree" }
  }
}

pub fn refusal_text(refusal: Refusal) -> Text {
  match refusal {
    :unknown(streak, station) => "{station} has no streak called \"{streak}\""
    :two_partners(streak, station) => "{station}'s {streak} can't be in two pairs"
    :rejected(streak, partner, why) =>
      "{streak} can't be paired with {partner} ({rejection_text(why, partner)})"
  }
}

fn rejection_text(why: Rejection, partner: Str) -> Text {
  chance = "coincidence with {partner}"
  match why {
    :no_plane => "can't be checked: {partner} is too short or crooked"
    :shallow(degrees) => "too shallow: its plane crosses {partner}'s at only {degrees.to_fixed(1)}°"
    :head_on => "too shallow: with {partner}, the path is seen almost head-on"
    :never_meet => "{chance}: the sight lines don't meet"
    :opposite_ways => "{chance}: they run in opposite directions"
    :different_stretches => "{chance}: they cover different stretches of the path"
    :different_speeds => "{chance}: their speeds disagree"
    :height(km) => "{chance}: they meet at a height of {km.to_fixed(1)} km"
    :speed(km_s) => "{chance}: they give a speed of {km_s.to_fixed(1)} km/s"
    :climbing => "{chance}: the path would climb"
  }
}

fn seconds_text(duration: Duration) -> Text { "{duration.float_seconds().to_fixed(2)} s" }

fn signed(number: F64, places: Int) -> Text {
  "{if number.round_to(places) < 0.0 { "-" } else { "+" }}{number.abs().to_fixed(places)}"
}

fn point_text(point: Place) -> Text { "{point.height_km.to_fixed(1)} km over {place_text(point)}" }

fn place_text(place: Place) -> Text {
  north = if place.latitude < 0.0 { "S" } else { "N" }
  east = if place.longitude < 0.0 { "W" } else { "E" }
  "{place.latitude.abs().to_fixed(3)}°{north} {place.longitude.abs().to_fixed(3)}°{east}"
}

// Names come from someone else's file, and mustn't be able to control the terminal.
fn safe(name: Str) -> Text { printf.replace_control_chars(name) }
