// Finds the pairs that are pieces of one meteor, so that it's counted once, both in the report and
// toward the clock's correction.
import graph
import ./limits { Limits }
import ./trajectory { Trajectory }

const max_pause = 2s
const max_miss_km = 3.0

// For each path, the position of its meteor's first one, or none if it's the first itself.
pub fn first_pieces(paths: [Trajectory]) -> List<Size?> {
  claim result.size == paths.size

  // A piece names a path above it that's no piece, so every meteor is counted, and only once.
  claim every i in 0..paths.size {
    if result[i] is some(first) { first < i and result[first] is none }
  }

  // Nearness in time alone never makes a piece.
  claim every i in 0..paths.size {
    if result[i] is some(first) {
      any j in 0..i {
        (result[j] else j) == first
          and follows_on(paths[i], paths[j])
          and miss_km(paths[i], paths[j]) <= 3.0
      }
    }
  }

  // No piece is missed, and of the meteors that would do, it names the one that's listed first.
  claim every i in 0..paths.size {
    every j in 0..i {
      if follows_on(paths[i], paths[j]) { result[i] is some(first) and first <= (result[j] else j) }
    }
  }

  var firsts = List<Size?>()
  for i in 0..paths.size {
    first = first_piece_for(i, paths, firsts)
    firsts.push(first)
  }

  firsts
}

// The same for the path at `i`, given `firsts` for those above it.
fn first_piece_for(i: Size, paths: [Trajectory], firsts: [Size?]) -> Size? {
  require i < paths.size and firsts.size == i
  claim if result is some(first) {
    any j in 0..i {
      (firsts[j] else j) == first and follows_on(paths[i], paths[j])
    }
  }

  claim every j in 0..i {
    if follows_on(paths[i], paths[j]) { result is some(first) and first <= (firsts[j] else j) }
  }

  var earliest: Size? = none
  for j in 0..i {
    if not follows_on(paths[i], paths[j]) { continue }
    first = firsts[j] else j
    earliest = min(earliest else first, first)
  }

  earliest
}

// Numbers the pairs that may be listed, in the order that they would be. Which of them are depends
// on the clock, so a piece is joined to every path above that it follows on from at its own gap.
pub fn meteor_numbers(paths: [Trajectory], limits: Limits) -> List<Size> {
  claim result.size == paths.size
  claim every i in 0..paths.size {
    every j in 0..i {
      if follows_at_same_gap(paths[i], paths[j], limits) { result[i] == result[j] }
    }
  }

  // For each path, the latest that it or any above it ends. That keeps the search short.
  var meteors = graph.UnionFind(), latest_ends = List<Moment>()
  for i, path in paths {
    invariant latest_ends.size == i and every j in 0..i {
      every k in 0..=j { paths[k].start + paths[k].duration <= latest_ends[j] }
    }

    invariant every j in 0..i {
      every k in 0..j {
        if follows_at_same_gap(paths[j], paths[k], limits) { are_joined(meteors, j, k) }
      }
    }

    // Every path up to this position ended too long ago to be followed on from.
    last_over = latest_ends.find_last_where(end => path.start - end > max_pause) else -1
    join_to_earlier(edit meteors, i, last_over + 1, paths, limits)
    end = path.start + path.duration
    latest_ends.push(max(latest_ends.last() else end, end))
  }

  meteors.labels(paths.size)
}

spec fn are_joined(meteors: graph.UnionFind, i: Int, j: Int) -> Bool {
  meteors.smallest_in_set(i) == meteors.smallest_in_set(j)
}

// Joins the path at `i` to each that it follows on from, among those from `from` up to it.
fn join_to_earlier(
  edit meteors: graph.UnionFind,
  i: Size,
  from: Size,
  paths: [Trajectory],
  limits: Limits,
) {
  require i < paths.size
  claim every j in from..i {
    if follows_at_same_gap(paths[i], paths[j], limits) { are_joined(meteors, i, j) }
  }

  claim every j in 0..i {
    every k in 0..j {
      if are_joined(old meteors, j, k) { are_joined(meteors, j, k) }
    }
  }

  for j in from..i {
    if follows_at_same_gap(paths[i], paths[j], limits) { _ = meteors.union(i, j) }
  }
}

fn follows_at_same_gap(path: Trajectory, above: Trajectory, limits: Limits) -> Bool {
  limits.could_agree(path.gap - above.gap, path.start - above.start) and follows_on(path, above)
}

// There's no least pause, since pieces overlap if the cameras lost the meteor at different moments.
fn follows_on(path: Trajectory, above: Trajectory) -> Bool {
  path.start - above.start - above.duration <= max_pause and miss_km(path, above) <= max_miss_km
}

// How far the path begins from where the meteor above would be by then.
fn miss_km(path: Trajectory, above: Trajectory) -> F64 {
  (path.begin.position() - above.position_at(path.start)).length()
}
