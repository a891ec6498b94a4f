// Meteors that were recorded in pieces.
import server/scenarios { run_command }
import ../main { with_tool }
import ../sky { Flight, dusk, place }
import ../streak { Streak }
import ./harness { expect_golden_report, write_streaks }

test "a meteor that both cameras recorded in pieces counts once" with scenarios {
  expect_golden_report(each("two_pieces", "three_pieces"))
}

test "one meteor in four long pieces doesn't correct the clock" with scenarios {
  expect_golden_report("four_long_pieces")
}

type PieceCount = Int where 0 <= it <= 4
type PieceCounts = List<PieceCount> where it.size <= 9

// The meteors come three to an hour, 0.3 s and 9 km apart, so their pieces are listed in among each
// other's. A fourth piece begins over 2 s after the first ends.
test "each meteor counts once, however many pieces it's in and whatever flies beside it" (
  piece_counts: PieceCounts,
) with scenarios {
  var wests = List<Streak>(), easts = List<Streak>(), endings = Map<Text, Text>()
  for i, count in piece_counts {
    longitude = 141.4 + 0.1 * F64(i % 3)
    flight = Flight {
      start: dusk + 1h * (i / 3) + 300ms * (i % 3),
      begin: place(-34.0, longitude, 105.0),
      end: place(-34.25, longitude, 80.0),
      speed_km_s: 10.0,
    }

    for piece in 0..count {
      (from, to) = (F64(piece) / 4.0, F64(piece) / 4.0 + 0.15)
      wests.push(flight.seen(sky.west, 0s, "W{i}.{piece}", from, to))
      easts.push(flight.seen(sky.east, 0s, "E{i}.{piece}", from, to))
      endings["  W{i}.{piece} + E{i}.{piece}"] = if piece == 0 {
        "Z"
      } else {
        "Z, a piece of W{i}.0 + E{i}.0"
      }
    }
  }

  with_tool(() => {
    write_streaks(wests, easts)
    lines = run_command("west east").stdout.lines().map(line => "{line}")
    expect lines.has("Shared meteors: {piece_counts.count(count => count > 0)}")
    for names, ending in endings {
      expect lines.count(line => line.starts_with(names) and line.ends_with(ending)) == 1
    }
  })
}
