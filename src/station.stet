// Reads a station's file: some "# key: value" lines about the station, and then a CSV table with a
// row for each timed direction.
import csv
import time
import ./earth { Place, SkyDirection }
import ./streak { Sample, Streak }

// The streaks are in order of their starts.
pub data Station { name: Text, place: Place, streaks: List<Streak> }

pub data BadFile { line: Int?, problem: Text }

BadFile is Shown {
  fn text(self) -> Text {
    if @line is some(line) { "line {line}: {@problem}" } else { @problem }
  }
}

// The numbers that a file holds, with their ranges. A camera stands on the ground.
table Number  | low: F64 | high: F64 {
  latitude    | -90.0    | 90.0
  longitude   | -180.0   | 180.0
  elevation_m | -500.0   | 9000.0
  ra          | 0.0      | 360.0
  dec         | -90.0    | 90.0
}

fn Number.read(self, text: Str, line: Int) -> F64 {
  if text.to_float() is some(value) and @low <= value <= @high { return value }
  fail BadFile { line, problem: "{@name} must be a number from {@low} to {@high}" }
}

data Heading { key: Text, value: Text, line: Int }
data Row { line: Int, sample: Sample }

pub fn parse(file: Str) -> Station {
  (headings, rest) = split_headings(file.trim_prefix("\u{feff}"))
  name = heading_for(headings, "station").value
  place = Place {
    latitude: number_for(headings, :latitude),
    longitude: number_for(headings, :longitude),
    height_km: number_for(headings, :elevation_m) / 1000.0,
  }

  rows_by_streak = read_rows(rest) catch csv.ParseError(e) {
    fail BadFile { line: e.line, problem: "{e.kind.message()}" }
  }

  var streaks = List<Streak>()
  for streak_name, rows in rows_by_streak { streaks.push(streak_of(streak_name, rows)) }
  streaks.sort_by(each => (each.start(), each.name[..]))
  Station { name, place, streaks }
}

// A spreadsheet pads each line with commas, to the width of the table.
const padding = ascii_set(", \t\r")

// Returns the headings, and the file with their lines left blank so that the rest keep their
// numbers. Only the lines above the table are headings, since a streak may be called "#1".
fn split_headings(file: Str) -> (List<Heading>, Text) {
  var headings = List<Heading>(), rest = file, line = 0
  while not rest.is_empty() {
    (padded, after) = rest.cut('\n')
    text = padded.trim_end_chars(padding)
    if not text.is_blank() and not text.starts_with("#") { break }
    line += 1
    rest = after else ""
    if text.trim_prefix("#").cut(':') is (key, some(value)) and not value.is_blank() {
      headings.push(Heading { key: key.trim().lower_ascii(), value: value.trim(), line })
    }
  }

  (headings, "\n".repeat(line) + rest)
}

fn heading_for(headings: [Heading], key: Str) -> Heading {
  match headings.filter(heading => heading.key == key) {
    [] => fail BadFile { line: none, problem: "there's no \"# {key}: ...\" line above the table" }
    [only] => only
    [_, second, ..] => fail BadFile { line: second.line, problem: "{key} is given twice" }
  }
}

fn number_for(headings: [Heading], number: Number) -> F64 {
  heading = heading_for(headings, number.name)
  number.read(heading.value, heading.line)
}

fn read_rows(text: Str) -> Map<Text, List<Row>> {
  // csv.named_reader would refuse a repeated name, even among the columns that are ignored.
  var reader = csv.reader(text, ',')
  names: List<Text> = if reader.next() {
    reader.row.map(name => name.trim().lower_ascii())
  } else {
    []
  }

  streak_column = column_of(names, "streak", reader.line)
  time_column = column_of(names, "time", reader.line)
  ra_column = column_of(names, "ra", reader.line)
  dec_column = column_of(names, "dec", reader.line)

  var rows = Map<Text, List<Row>>()
  while reader.next() {
    line = reader.line
    if reader.row.size != names.size { fail csv.ParseError { line, kind: :wrong_cell_count } }
    name = reader.row[streak_column].trim()
    if name.is_empty() { fail BadFile { line, problem: "the streak has no name" } }
    when = time.parse(reader.row[time_column].trim())
      else fail BadFile { line, problem: "time must be like 2026-12-14T15:04:05.120Z" }
    direction = SkyDirection {
      ra: Number.ra.read(reader.row[ra_column].trim(), line),
      dec: Number.dec.read(reader.row[dec_column].trim(), line),
    }

    sample = Sample { time: when, direction: direction.vector_at(when) }
    rows.get_or_insert(name, []).push(Row { line, sample })
  }

  rows
}

fn column_of(names: [Text], name: Str, line: Size) -> Int {
  if names.count(each => each == name) > 1 { fail csv.ParseError { line, kind: :duplicate_column } }
  names.find_where(each => each == name)
    else fail BadFile { line: none, problem: "the table has no {name} column" }
}

fn streak_of(name: Str, rows: [Row]) -> Streak {
  in_order = rows.sorted_by(row => row.sample.time)
  for i in 1..in_order.size {
    if in_order[i].sample.time == in_order[i - 1].sample.time {
      problem = "this streak already has a row for this time, on line {in_order[i - 1].line}"
      fail BadFile { line: in_order[i].line, problem }
    }
  }

  Streak(name, in_order.map(row => row.sample))
}
