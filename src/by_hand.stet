// Works out the pairs that the operator named with --pair. Naming a pair stands in for the clock,
// but not for the geometry.
import ./pairing { Pair }
import ./station { Station }
import ./streak { Streak }
import ./trajectory { Cameras, Rejection, Trajectory, solve_at_any_gap }

pub type PairName = Text
  where it.has('+'), "must be two streaks' names with a + between, like A2+B1"

// Why a named pair can't be listed. A rejection is worded from the side of `streak`.
pub type Refusal =
  | unknown(streak: Text, station: Text)
  | two_partners(streak: Text, station: Text)
  | rejected(streak: Text, partner: Text, why: Rejection)

spec fn is_name_of(name: PairName, pair: Pair, first: Station, second: Station) -> Bool {
  positions(name, first, second) returns (i, j) and pair.first == i and pair.second == j
}

pub fn pairs(cameras: Cameras, first: Station, second: Station, names: [PairName]) -> List<Pair> {
  claim if succeeds { pairing.share_no_streak(result) }
  claim if succeeds {
    every pair in result {
      pair.is_by_hand and pairing.has_trusted_path(pair, cameras, first.streaks, second.streaks)
    }
  }

  // No name is passed over in silence, and no pair is made up.
  claim if succeeds {
    every name in names {
      any pair in result { is_name_of(name, pair, first, second) }
    }
  }

  claim if succeeds {
    every pair in result {
      any name in names { is_name_of(name, pair, first, second) }
    }
  }

  var named = List<Pair>()
  for name in names {
    (i, j) = positions(name, first, second)
    if named.any(other => other.first == i and other.second == j) { continue }
    if named.any(other => other.first == i) {
      fail Refusal.two_partners(first.streaks[i].name, first.name)
    }

    if named.any(other => other.second == j) {
      fail Refusal.two_partners(second.streaks[j].name, second.name)
    }

    path = path_of(cameras, first.streaks[i], second.streaks[j])
    named.push(Pair { first: i, second: j, path, is_by_hand: true })
  }

  named
}

// Where the two streaks are in their stations' lists.
fn positions(name: PairName, first: Station, second: Station) -> (Size, Size) {
  (before, some(after)) = name.cut('+') else panic("a pair's name has a +")
  (position_in(first, before.trim()), position_in(second, after.trim()))
}

fn position_in(station: Station, name: Str) -> Size {
  station.streaks.find_where(streak => streak.name == name)
    else fail Refusal.unknown(name, station.name)
}

fn path_of(cameras: Cameras, first: Streak, second: Streak) -> Trajectory {
  match solve_at_any_gap(cameras, first, second) {
    :meteor(path) => path
    // This rejection blames the partner, which has to be the streak that isn't straight.
    :rejected(:no_plane) if second.shape is :straight(_) =>
      fail Refusal.rejected(second.name, first.name, :no_plane)
    :rejected(why) => fail Refusal.rejected(first.name, second.name, why)
  }
}
