const headings = "# station: Mildura\n# latitude: -34.2\n# longitude: 142.1\n# elevation_m: 50\n"
const top = headings + "streak,time,ra,dec\n"

const two_streaks = top
  + "late,2026-12-14T15:10:00.1Z,103,-20\n"
  + "#1,2026-12-15T02:00:00+11:00,90,-10\n"
  + "late,2026-12-14T15:10:00Z,100,-20\n"

fn problem_with(file: Str) -> Text {
  _ = parse(file) catch e { return "{e}" }
  "none"
}

test "rows are gathered into streaks, and both are put in order of time" {
  station = parse(two_streaks)
  expect station.name == "Mildura"
  expect station.place == Place { latitude: -34.2, longitude: 142.1, height_km: 0.05 }
  expect station.streaks.map(each => "{each.name} {each.start()} {each.duration()}").join(", ")
    == "#1 2026-12-14T15:00:00.000Z 0s, late 2026-12-14T15:10:00.000Z 100ms"
}

type Name = a | b | c

test "each row goes to its own streak, in any order, unless it repeats a time" (
  rows: List<(Name, u8)>,
) {
  file =
    top + rows.map(((name, tick)) => "{name.name},{Moment.from_seconds(tick)},{tick},0\n").join("")
  if Set.of(rows).size < rows.size {
    expect problem_with(file).contains("already has a row for this time")
    return
  }

  streaks = parse(file).streaks
  expect streaks.map(each => each.start()).is_sorted()
  expect streaks.size == Set.of(rows.map(((name, _)) => name)).size
  expect streaks.sum(each => each.samples.size) == rows.size
  for (name, tick) in rows {
    time = Moment.from_seconds(tick)
    sample = Sample { time, direction: SkyDirection { ra: F64(tick), dec: 0.0 }.vector_at(time) }
    expect streaks.any(each => each.name == name.name and each.samples.has(sample))
  }
}

test "a cloudy night has no streaks" { expect parse(top).streaks.is_empty() }

test "comments, other columns, spaces, capitals, CR LF and a byte-order mark are fine" {
  file = "\u{feff}# A clear night\n\n# lens: 4 mm\n{headings}"
    + "Dec, RA, mag, Time, Streak\n-20, 100, 2.5, 2026-12-14T15:10:00Z, A1\n"
  expect parse(file.replace("\n", "\r\n")).streaks
    == parse(top + "A1,2026-12-14T15:10:00Z,100,-20").streaks
}

test "other columns are ignored even if two have one name" {
  file = headings + "streak,time,ra,error,dec,error\nA1,2026-12-14T15:10:00Z,100,0.02,-20,0.03\n"
  expect problem_with(file) == "none"
}

table Extra | heading: Str {
  blank     | ""
  error     | "error"
  capitals  | " ERROR"
  ra_error  | "ra_error"
  dec_again | " Dec"
}

test "columns added anywhere change nothing, unless they repeat one that's used" (
  extras: List<(Extra, u8)>,
) {
  var names: List<Text> = ["streak", "time", "ra", "dec"]
  var cells: List<Text> = ["A1", "2026-12-14T15:10:00Z", "100", "-20"]
  plain = parse("{top}{cells.join(",")}")
  for (extra, position) in extras {
    at = Int(position) % (names.size + 1)
    names.insert(at, extra.heading)
    cells.insert(at, "7")
  }

  file = "{headings}{names.join(",")}\n{cells.join(",")}\n"
  if extras.any(((extra, _)) => extra == :dec_again) {
    expect problem_with(file) == "line 5: two columns have the same name"
  } else {
    expect problem_with(file) == "none" and parse(file) == plain
  }
}

type Commas = Int where 0 <= it <= 5

test "commas that end lines above the table change nothing, not even a mistake's line" (
  commas: [Commas; 8],
  is_crlf: Bool,
) {
  above = "\n# Clear, then cloud\n# latitude:\n{headings.replace("Mildura", "Mildura, Vic")}\n"
  var padded = ""
  for i, line in above.lines() {
    padded.add("{line}{",".repeat(commas[i])}{if is_crlf { "\r\n" } else { "\n" }}")
  }

  rows = two_streaks.trim_prefix(headings)
  expect problem_with(padded + rows) == "none" and parse(padded + rows) == parse(above + rows)
  expect parse(padded + rows).name == "Mildura, Vic"
  expect problem_with(padded + rows + "A,2026-12-14T15:10:00Z,100,-20,\n")
    == "line 13: a row has a different number of cells than the header"
}

test "a mistake in the headings is named" {
  expect problem_with("") == "there's no \"# station: ...\" line above the table"
  expect problem_with(top.replace("-34.2", "34S"))
    == "line 2: latitude must be a number from -90 to 90"
  expect problem_with(top.replace("142.1", "181"))
    == "line 3: longitude must be a number from -180 to 180"
  expect problem_with("# latitude: 1\n" + top) == "line 3: latitude is given twice"
  expect problem_with(headings) == "the table has no streak column"
  expect problem_with(top.replace(",dec", "")) == "the table has no dec column"
}

test "each number may reach the ends of its range, and no further" {
  (number, inside, outside) = each(
    ("-34.2", "-90", "-90.1"),
    ("-34.2", "90", "90.1"),
    ("142.1", "-180", "-180.1"),
    ("142.1", "180", "180.1"),
    ("50", "-500", "-501"),
    ("50", "9000", "9001"),
    ("111", "0", "-0.1"),
    ("111", "360", "360.1"),
    ("-22", "-90", "-90.1"),
    ("-22", "90", "90.1"),
  )

  file = top + "A,2026-12-14T15:10:00Z,111,-22\n"
  expect problem_with(file.replace(number, inside)) == "none"
  expect problem_with(file.replace(number, outside)).contains("must be a number from")
}

test "a mistake in a row is named, with its line" {
  row = "A,2026-12-14T15:10:00Z,100,-20\n"
  with_row = top + row
  expect problem_with(with_row.replace("Z", ""))
    == "line 6: time must be like 2026-12-14T15:04:05.120Z"
  expect problem_with(with_row.replace("100", each("361", "-1", "nan", "1e999", "")))
    == "line 6: ra must be a number from 0 to 360"
  expect problem_with(with_row.replace("-20", "-91"))
    == "line 6: dec must be a number from -90 to 90"
  expect problem_with(with_row.replace("A,", " ,")) == "line 6: the streak has no name"
  expect problem_with(with_row + each("A,1\n", "B,2026-12-14T15:10:00Z,100,5,-20,5\n"))
    == "line 7: a row has a different number of cells than the header"
  expect problem_with(with_row + row)
    == "line 7: this streak already has a row for this time, on line 6"
}

test "a damaged file is read or refused, and never panics" (position: u16, new_byte: u8?) {
  var file = copy two_streaks.bytes
  index = Int(position) % file.size
  if new_byte is some(byte) { file[index] = byte } else { file.truncate(index) }
  _ = problem_with(file.utf8_lossy())
}
