import random
import ./sky { dusk, usual, votes_of }

// `count` pairs with one gap, 10 minutes apart, from `start` after dusk.
fn run(count: Int, start: Duration, gap: Duration) -> List<(Duration, Duration)> {
  List.filled_by(count, i => (start + 10m * i, gap))
}

// Each part's pairs, and its next best gap's. It's empty if there's no correction.
fn counts_of(votes: [Vote], limits: Limits = usual) -> List<(Int, Int)> {
  :corrected(parts) = follow(votes, limits) else return []
  parts.map(part => (Int(part.fit.support.size), part.rival))
}

fn counts(points: [(Duration, Duration)], limits: Limits = usual) -> List<(Int, Int)> {
  counts_of(votes_of(points), limits)
}

const no_drift = Limits { ..usual, max_drift: 0.0 }

test "each part needs the minimum of its own, and otherwise the night is judged as a whole" {
  expect counts(run(3, 0h, 42s) + run(3, 1h, 0s)) == [(3, 0), (3, 0)]
  expect counts(run(5, 0h, 42s) + run(2, 1h, 0s)) == [(5, 2)]
  expect follow(votes_of(run(2, 0h, 42s) + run(4, 1h, 0s)), usual) == :unclear(4, 2)
  expect follow(votes_of(run(2, 0h, 42s) + run(2, 1h, 0s)), usual) == :too_few(2)
}

test "a clock may jump any number of times, and come back to a line that it left" {
  points = List.filled_by(10, i => run(3, 1h * i, 42s * (i % 2))).join([])
  expect counts(points.reversed()) == List.filled(10, (3, 0))
}

test "a pair between two parts is a rival to both" {
  expect counts(run(3, 0h, 42s) + [(50m, 99s)] + run(3, 2h, 0s)) == [(3, 1), (3, 1)]
  expect counts(run(5, 0h, 42s) + run(2, 1h, 99s) + run(5, 2h, 0s)) == [(5, 2), (5, 2)]
  (before, after) = each((4, 5), (5, 4))
  expect counts(run(before, 0h, 42s) + run(2, 1h, 99s) + run(after, 2h, 0s)).is_empty()
}

test "a pair on one part's line is a rival inside another part" {
  expect counts(run(3, 0h, 42s) + run(3, 1h, 0s) + [(75m, 42s)]) == [(3, 0), (3, 1)]
}

test "pairs on either side of a jump have to be 10 s apart" {
  expect counts(run(3, 0h, 42s) + run(3, 20m + 10s, 0s)) == [(3, 0), (3, 0)]
  expect counts(run(3, 0h, 42s) + run(3, 20m + 9999ms, 0s)).is_empty()

  // The part that can spare a pair gives it up.
  expect counts(run(3, 0h, 42s) + run(4, 20m + 5s, 0s)) == [(3, 1), (3, 0)]
  expect counts(run(4, 0h, 42s) + run(3, 30m + 5s, 0s)) == [(3, 0), (3, 1)]
}

test "a streak or a meteor counts for only one part, however many lie between" {
  var votes = votes_of(run(3, 0h, 42s) + run(3, 1h, 0s) + run(4, 2h, 99s))
  vote = votes[7]
  votes[7] = each(Vote { ..vote, first: 1 }, Vote { ..vote, second: 1 }, Vote { ..vote, meteor: 1 })
  expect counts_of(votes) == [(3, 0), (3, 0), (3, 0)]
  expect counts_of(votes[..9]).size < 3
}

test "a jump has to be over twice the tolerance" {
  // Each part's gaps are spread too widely for one line to take in both.
  way = each(1, -1)
  (jump, is_real) = each((1000ms, false), (1001ms, true))
  spread = [(0h, 400ms), (1h, -400ms), (2h, 400ms), (3h, -400ms)]
  points = spread[..] + spread.map(((time, gap)) => (time + 4h, gap + jump * way))
  expect (counts(points, no_drift).size == 2) == is_real
}

test "each part needs the minimum of pairs that the other's line can't explain" {
  // The first part's line drifts down through the second's first gap and beyond, or the reverse.
  falling = [(0h, 6s), (1h, 5s), (2h, 4s), (3h, 3s)]
  level = List.filled_by(3, i => (4h + 1h * i, 0s))
  way = each(1, -1)
  points = (falling[..] + level).map(((time, gap)) => (time * way, gap))
  expect counts(points).size < 2
  expect counts(points + [(7h * way, 0s)]).size == 2
}

test "one line that takes in every pair beats two" {
  expect counts(run(3, 0h, 0s) + run(3, 2h, 1500ms) + [(5h, 99s)]) == [(6, 1)]
}

test "a pair between two lines goes to the only part whose line would still take it in" {
  (gap, expected) = each((550ms, [(5, 0), (4, 0)]), (650ms, [(4, 0), (5, 0)]))
  expect counts(run(4, 0h, 0s) + [(1h, gap)] + run(4, 2h, 1200ms), no_drift) == expected
}

test "a pair that fits both lines goes where it's straighter" {
  (gap, expected) = each((590ms, [(5, 0), (4, 0)]), (610ms, [(4, 0), (5, 0)]))
  points = run(4, 0h, 0s) + [(1h, gap)] + run(4, 2h, 1200ms)

  // Either part would take it in, so both divisions have as many pairs.
  expect counts(points[..5], no_drift) == [(5, 0)] and counts(points[4..], no_drift) == [(5, 0)]
  expect counts(points, no_drift) == expected
}

// A few pairs on each of up to three lines, with up to three strays. Some come close together, some
// share a streak, and some of the jumps are barely real.
fn quiet_night(edit rng: random.Rng) -> List<Vote> {
  var points = List<(Duration, Duration)>(), time = 0s, gap = 0s
  for _ in 0..=rng.below(3) {
    gap += [1100ms, -1500ms, 3s, -40s][rng.below(4)]
    hourly_drift = 1ms * rng.between(-1000, 1000)
    for _ in 0..(2 + rng.below(4)) {
      minutes = if rng.below(12) == 0 { 0 } else { 1 + rng.below(50) }
      time += 1m * minutes + 5s
      gap += hourly_drift * minutes / 60
      points.push((time, gap + 1ms * rng.between(-150, 150)))
    }
  }

  for _ in 0..rng.below(4) {
    points.push((time * rng.below(1000) / 999 + 1ms * points.size, 2s * rng.between(-25, 5)))
  }

  var votes = votes_of(points)
  if rng.below(3) == 0 { votes[0].second = rng.below(votes.size) }
  votes.sorted_by(vote => vote.time)
}

// README.md's rules under "Jumps", with the usual limits. They're written out again so that the
// slow model doesn't depend on the search's own checks, or on the spec function `qualifies`.
fn meets_rules_for_parts(fits: [Fit], votes: [Vote]) -> Bool {
  pairs = fits.flat_map(fit => fit.support)
  for j, later in pairs {
    for earlier in pairs[..j] {
      if later.first == earlier.first or later.second == earlier.second { return false }
      if later.time - earlier.time < 10s { return false }
    }
  }

  for i, fit in fits {
    from = if i > 0 { fits[i - 1].end() } else { dusk - 24h }
    to = fits.get(i + 1)?.start() else (dusk + 240h)
    rival = fitting.rival_of(fit, votes.filter(vote => from < vote.time < to), usual)
    if fit.support.size < 3 or fit.support.size <= 2 * rival { return false }
    next = fits.get(i + 1) else continue
    midway = fit.end() + (to - fit.end()) / 2
    if (fit.line.at(midway) - next.line.at(midway)).abs() <= 1s { return false }
    for (own, other) in [(fit, next), (next, fit)] {
      beyond = own.support.count(vote => (vote.gap - other.line.at(vote.time)).abs() > 500ms)
      if beyond < 3 { return false }
    }
  }

  true
}

// A slow model, which tries every way to go on from `fits` with the votes from `from`. Returns the
// best's pairs and parts, with the parts negated so that more is better, or zeros.
fn best_by_model(fits: [Fit], from: Int, votes: [Vote]) -> (Int, Int) {
  if from == votes.size {
    return if meets_rules_for_parts(fits, votes) {
      (fits.sum(fit => fit.support.size), -fits.size)
    } else {
      (0, 0)
    }
  }

  var best = (0, 0)
  for to in (from + 1)..=votes.size {
    :corrected([part]) = fitting.steady_estimate(votes[from..to], usual) else continue
    best = max(best, best_by_model(fits + [part.fit], to, votes))
  }

  best
}

fn expect_best_on_quiet_night(seed: Int) {
  var rng = random.new(seed)
  votes = quiet_night(edit rng)
  found = follow(votes, usual)
  fits = if found is :corrected(parts) { parts.map(part => part.fit) } else { [] }
  expect meets_rules_for_parts(fits, votes)
  expect (fits.sum(fit => fit.support.size), -fits.size) >= best_by_model([], 0, votes)
  if fits.size < 2 { expect found == fitting.steady_estimate(votes, usual) }
}

test "a correction qualifies, and is as good as any that cutting the night could give" (seed: u16) {
  expect_best_on_quiet_night(seed)
}

test "the best start to a night is passed over if it would cost the next part a pair" {
  expect_best_on_quiet_night(5668)
}

// Seven hours of pairs in parts of these sizes, timed to within `jitter`, with a chance pair for
// every four true ones. The clock gains 1 s an hour, and jumps back and forth by `jump`.
fn busy_night(sizes: [Int], jump: Duration, jitter: Duration, seed: Int) -> List<Vote> {
  var rng = random.new(seed), points = List<(Duration, Duration)>()
  for i, size in sizes {
    for _ in 0..size {
      time = 7h * points.size / sizes.sum()
      points.push((time, time / 3600 + jump * (i % 2) + jitter * rng.between(-100, 100) / 100))
    }
  }

  // No two of the chance pairs can agree.
  step = 7h * 4 / sizes.sum()
  for i in 0..(sizes.sum() / 4) {
    points.push((step * i + step * rng.below(99) / 99, 1m + 20s * i))
  }

  votes_of(points)
}

type PartSize = Int where 4 <= it <= 30
type PartSizes = List<PartSize> where it.size <= 5

test "on a busy night, every part is found with all of its pairs, however thin it is" (
  others: PartSizes,
  seed: u16,
) {
  var rng = random.new(seed), sizes = others.map(size => Int(size))
  sizes.insert(rng.below(sizes.size + 1), 33)
  votes = busy_night(sizes, [-40s, 30s][rng.below(2)], 100ms, seed)
  expect counts_of(votes, Limits { ..usual, min_pairs: 4 }).map(((pairs, _)) => pairs) == sizes
}

test "a part of four is found, though chance pairs come between its own" {
  votes = busy_night([30, 4, 33, 5], 30s, 100ms, 0)
  expect counts_of(votes, Limits { ..usual, min_pairs: 4 }).size == 4
}

test "on a busy night, a jump that's barely real is found" {
  votes = busy_night([60, 40, 50], each(1200ms, -1200ms), 50ms, each(0..3))
  expect counts_of(votes).map(((pairs, _)) => pairs) == [60, 40, 50]
}

test "on a busy night, there may be more jumps than one part's stretch could pass over" {
  expect counts_of(busy_night(List.filled(20, 6), 40s, 100ms, 1)).size == 20
}

// A pair a minute, in parts of these sizes. Cloud comes twice, anywhere in the night. In each spell
// of it, three chance pairs agree on one gap and two on another, so no spell can be a part.
fn night_with_chance_spells(sizes: [Int], edit rng: random.Rng) -> List<Vote> {
  var runs = List<List<Duration>>()
  for i, size in sizes {
    for _ in 0..size { runs.push([-43s * i + 1ms * rng.between(-100, 100)]) }
  }

  var gap = 0s
  for _ in 0..2 {
    var cloud = List<Duration>()
    for _ in 0..rng.below(25) {
      gap += 30s
      cloud.extend([gap, gap + 15s, gap, gap + 15s, gap])
    }

    // It's often at an end of the night, or at a jump.
    between_parts = sizes[..rng.below(sizes.size + 1)].sum()
    runs.insert(if rng.below(2) == 0 { between_parts } else { rng.below(runs.size) }, cloud)
  }

  gaps = runs.join([])
  votes_of(List.filled_by(gaps.size, i => (1m * i, gaps[i])))
}

test "every jump is found, however long the cameras have only chance pairs" (seed: u16) {
  var rng = random.new(seed), sizes = List<Int>()
  for _ in 0..(2 + rng.below(3)) { sizes.push(12 + rng.below(20)) }
  found = follow(night_with_chance_spells(sizes, edit rng), usual)
  fits = if found is :corrected(parts) { parts.map(part => part.fit) } else { [] }
  expect fits.size == sizes.size
  for i, fit in fits {
    expect fit.support.all(vote => (vote.gap + 43s * i).abs() <= 100ms)
  }
}

test "timing that's too loose for the tolerance neither hides a jump nor makes one" {
  sizes: List<Int> = each([300], [150, 150])
  expect counts_of(busy_night(sizes, 40s, 600ms, each(0..3))).size == sizes.size
}

test "a steady clock keeps the correction that one line gives it" (size: PartSize, seed: u16) {
  votes = busy_night([3 * size], 0s, 330ms, seed)
  expect follow(votes, usual) == fitting.steady_estimate(votes, usual)
}

// Up to three tightly timed parts, of two hours each. Among each one's pairs, a few on another gap
// are out by nearly the tolerance, either way.
fn contested_night(edit rng: random.Rng) -> List<Vote> {
  var points = List<(Duration, Duration)>()
  for i in 0..=rng.below(3) {
    points.extend(run(4 + rng.below(9), 2h * i, 42s * i))
    for _ in 0..rng.below(7) {
      miss = 1ms * rng.between(350, 490) * [1, -1][rng.below(2)]
      points.push((2h * i + 1s * rng.below(7200), 200s + 20s * i + miss))
    }
  }

  votes_of(points)
}

test "no part is corrected for if the other pairs in its reach would earn half as many" (
  seed: u16,
) {
  var rng = random.new(seed)
  for _ in 0..5 {
    votes = contested_night(edit rng)
    :corrected(parts) = follow(votes, usual) else continue
    for i, part in parts {
      from = if i > 0 { parts[i - 1].fit.end() } else { dusk - 24h }
      to = parts.get(i + 1)?.fit.start() else (dusk + 24h)
      others = votes.filter(vote => {
        from < vote.time < to and (vote.gap - part.fit.line.at(vote.time)).abs() > 500ms
      })

      :corrected([other]) = fitting.steady_estimate(others, usual) else continue
      expect part.rival >= other.fit.support.size
      expect part.fit.support.size > 2 * other.fit.support.size
    }
  }
}
