// Finds the pairs that are pieces of one meteor, so that it's counted once. Nothing here affects
// the pairing.
import ./trajectory { Trajectory }

const max_pause = 2s
const max_miss_km = 3.0

// For each path, the position of its meteor's first one, or none if it's the first itself.
pub fn first_pieces(paths: [Trajectory]) -> List<Size?> {
  claim result.size == paths.size

  // A piece names a path above it that's no piece, so every meteor is counted, and only once.
  claim every i in 0..paths.size {
    if result[i] is some(first) { first < i and result[first] is none }
  }

  // Nearness in time alone never makes a piece.
  claim every i in 0..paths.size {
    if result[i] is some(first) {
      any j in 0..i {
        (result[j] else j) == first
          and follows_on(paths[i], paths[j])
          and miss_km(paths[i], paths[j]) <= 3.0
      }
    }
  }

  // No piece is missed, and of the meteors that would do, it names the one that's listed first.
  claim every i in 0..paths.size {
    every j in 0..i {
      if follows_on(paths[i], paths[j]) { result[i] is some(first) and first <= (result[j] else j) }
    }
  }

  var firsts = List<Size?>()
  for i in 0..paths.size {
    first = first_piece_for(i, paths, firsts)
    firsts.push(first)
  }

  firsts
}

// The same for the path at `i`, given `firsts` for those above it.
fn first_piece_for(i: Size, paths: [Trajectory], firsts: [Size?]) -> Size? {
  require i < paths.size and firsts.size == i
  claim if result is some(first) {
    any j in 0..i {
      (firsts[j] else j) == first and follows_on(paths[i], paths[j])
    }
  }

  claim every j in 0..i {
    if follows_on(paths[i], paths[j]) { result is some(first) and first <= (firsts[j] else j) }
  }

  var earliest: Size? = none
  for j in 0..i {
    if not follows_on(paths[i], paths[j]) { continue }
    first = firsts[j] else j
    earliest = min(earliest else first, first)
  }

  earliest
}

// There's no least pause, since pieces overlap if the cameras lost the meteor at different moments.
fn follows_on(path: Trajectory, above: Trajectory) -> Bool {
  path.start - above.start - above.duration <= max_pause and miss_km(path, above) <= max_miss_km
}

// How far the path begins from where the meteor above would be by then.
fn miss_km(path: Trajectory, above: Trajectory) -> F64 {
  (path.begin.position() - above.position_at(path.start)).length()
}
