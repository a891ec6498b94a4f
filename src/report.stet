// Writes what was found, for a person to read.
import printf
import ./earth { Place }
import ./station { Station }

pub fn text(first: Station, second: Station) -> Text { stations_section(first, second) }

fn stations_section(first: Station, second: Station) -> Text {
  apart = (first.place.position() - second.place.position()).length()
  "Stations, {apart.to_fixed(0)} km apart\n{station_line(first)}{station_line(second)}"
}

fn station_line(station: Station) -> Text {
  count = station.streaks.size.with_noun("streak", "streaks")
  "  {safe(station.name)} at {place_text(station.place)}: {count}\n"
}

fn place_text(place: Place) -> Text {
  north = if place.latitude < 0.0 { "S" } else { "N" }
  east = if place.longitude < 0.0 { "W" } else { "E" }
  "{place.latitude.abs().to_fixed(3)}°{north} {place.longitude.abs().to_fixed(3)}°{east}"
}

// Names come from someone else's file, and mustn't be able to control the terminal.
fn safe(name: Str) -> Text { printf.replace_control_chars(name) }
