import random
import ./sky { dusk, usual, votes_of }

fn estimate_of(points: [(Duration, Duration)]) -> Estimate {
  steady_estimate(votes_of(points), usual)
}

fn Estimate.error_at(self, time: Moment) -> Duration {
  [error] = @errors_at(time) else panic("a steady clock has one error at a time")
  error
}

fn scattered(count: Int, seed: Int) -> List<(Duration, Duration)> {
  var rng = random.new(seed)
  List.filled_by(count, _ => (1s * rng.below(36_000), 1ms * rng.between(-600_000, 600_000)))
}

test "three pairs with one gap correct the clock, and two don't" {
  found = estimate_of([(0h, 42s), (1h, 42s), (2h, 42s), (3h, -300s)])
  expect found is :corrected([Part { fit, rival: 1 }]) and fit.support.size == 3
  expect found.error_at(dusk + 5h) == 42s
  expect estimate_of([(0h, 42s), (1h, 42s), (3h, -300s)]) == :too_few(2)
  expect estimate_of([]) == :too_few(0)
}

test "the minimum is the user's to choose" {
  votes = votes_of([(0h, 42s), (1h, 42s), (2h, 42s)])
  expect steady_estimate(votes, Limits { ..usual, min_pairs: 4 }) == :too_few(3)
  expect steady_estimate(votes[..2], Limits { ..usual, min_pairs: 2 }) is :corrected(..)
}

test "pieces of one event count once" {
  expect estimate_of([(0s, 42s), (0s, 42s), (1s, 42s), (9999ms, 42s), (1h, 42s)]) == :too_few(2)
  expect estimate_of([(0s, 42s), (10s, 42s), (20s, 42s)]) is :corrected(..)
}

test "a streak counts once" {
  var votes = votes_of([(0h, 42s), (1h, 42s), (2h, 42s)])
  if each(true, false) { votes[2].first = 0 } else { votes[2].second = 0 }
  expect steady_estimate(votes, usual) == :too_few(2)
}

test "a drift beyond the limit isn't followed" {
  votes = votes_of([(0h, 0s), (2h, 10s), (4h, 20s)])
  expect steady_estimate(votes, usual) == :too_few(1)
  expect steady_estimate(votes, Limits { ..usual, max_drift: 6.0 }).error_at(dusk + 3h) == 15s
}

test "the fitted drift stops at the limit" {
  way = each(1, -1)
  found = estimate_of([(0s, 0s), (10s, 100ms * way), (20s, 200ms * way)])
  expect found is :corrected([Part { fit, .. }])
    and (fit.line.drift * 3600.0).is_near(2.0 * F64(way), 1e-9)
}

test "pairs that drift beyond the limit are noticed, whether the clock gains or loses" {
  way = each(1, -1)
  (hourly_drift, is_beyond) = each((0s, false), (1990ms, false), (2010ms, true), (2200ms, true))
  found = estimate_of(List.filled_by(4, i => (1h * i, 42s + hourly_drift * way * i)))
  expect found is :corrected([Part { fit, .. }]) and is_at_drift_limit(fit, usual) == is_beyond
}

test "the fewest pairs are enough at any drift within the limit" {
  // These are 20 ms an hour apart, from -2 s to 2 s.
  hourly_drift = 20ms * each(-100..=100)
  found = estimate_of(List.filled_by(3, i => (5h * i, 42s + hourly_drift * 5 * i)))
  expect (found.error_at(dusk + 10h) - 42s - hourly_drift * 10).abs() < 1ms
}

test "a pair agrees if its gap is within the tolerance on either side" {
  steady = Limits { ..usual, max_drift: 0.0, min_pairs: 4 }
  within = votes_of([(0h, 42490ms), (1h, 41510ms), (2h, 41510ms), (3h, 42490ms)])
  expect steady_estimate(within, steady).error_at(dusk) == 42s
  beyond = votes_of([(0h, 42510ms), (1h, 41490ms), (2h, 41490ms), (3h, 42510ms)])
  expect steady_estimate(beyond, steady) == :too_few(2)
}

test "a stray gap just below the true one doesn't hide it" {
  steady = Limits { ..usual, max_drift: 0.0 }
  votes = votes_of([(0h, 42s - 100ms * each(11..50)), (1h, 42s), (2h, 42s), (3h, 42s)])
  expect steady_estimate(votes, steady) is :corrected([Part { fit, rival: 1 }])
    and fit.line.at(dusk) == 42s
}

test "a stray gap near four true ones doesn't cost the night its correction" {
  true_pairs = [(153m, 41150ms), (256m, 40580ms), (363m, 39980ms), (370m, 39940ms)]
  found = steady_estimate(votes_of([(12m, 39380ms)] + true_pairs), Limits { ..usual, min_pairs: 4 })
  expect found is :corrected([Part { fit, rival: 1 }])
    and fit.support.map(vote => vote.first) == [1, 2, 3, 4]
}

test "four pairs that agree are enough, though the line that's closest to them leaves one out" {
  votes = votes_of([(0h, 42400ms), (1h, 41600ms), (2h, 42400ms), (3h, 42400ms)])
  expect steady_estimate(votes, Limits { ..usual, min_pairs: 4 })
    is :corrected([Part { rival: 0, .. }])
}

test "if the best gap's pairs are all counted, so are the next best's" {
  // The line that's closest to either group leaves out its middle pair.
  best = [(0h, 41330ms), (1h, 41330ms), (2h, 40670ms), (3h, 41330ms), (4h, 41330ms)]
  next = [(5h, 100450ms), (6h, 99550ms), (7h, 100450ms)]
  expect estimate_of(best[..] + next) == :unclear(5, 3)
  expect estimate_of(best[..] + next[..2]) is :corrected([Part { rival: 2, .. }])
}

test "a drifting clock is followed through jitter and chance pairs" (
  offset: i8,
  drift: i8,
  seed: u16,
) {
  var rng = random.new(seed), points = scattered(100, seed)
  for i in 0..21 {
    error = 4s * Int(offset) + 7ms * Int(drift) * i
    points.push((30m * i, error + 1ms * rng.between(-200, 200)))
  }

  rng.shuffle(edit points)
  found = estimate_of(points)
  expect (found.error_at(dusk) - 4s * Int(offset)).abs() < 250ms
  expect (found.error_at(dusk + 10h) - 4s * Int(offset) - 140ms * Int(drift)).abs() < 250ms
}

// Pairs at random times in 7 hours. The true ones are within 330 ms of a line that drifts by up to
// 2 s an hour, and the strays are within 3 s of it.
fn thin_night(true_pairs: Int, strays: Int, edit rng: random.Rng) -> List<Vote> {
  hourly_drift = 1ms * rng.between(-2000, 2000)
  jitter_ms = rng.between(1, 330)
  var points = List<(Duration, Duration)>()
  for i in 0..(true_pairs + strays) {
    minutes = rng.below(42) * 10 + i
    reach_ms = if i < true_pairs { jitter_ms } else { 3000 }
    miss = 1ms * rng.between(-reach_ms, reach_ms)
    points.push((1m * minutes, 42s + hourly_drift * minutes / 60 + miss))
  }

  votes_of(points)
}

test "enough true pairs get a correction, unless there are enough strays to rival them" (
  seed: u16,
) {
  var rng = random.new(seed)
  for _ in 0..100 {
    true_pairs = 4 + rng.below(3)
    strays = rng.below(4)
    found =
      steady_estimate(thin_night(true_pairs, strays, edit rng), Limits { ..usual, min_pairs: 4 })
    expect found is not :too_few(_)
    if true_pairs > 2 * strays { expect found is :corrected(..) }
  }
}

test "chance pairs that line up on a crowded night correct nothing" {
  expect estimate_of(scattered(1000, each(0..5))) is :unclear(..)
}

test "no one line corrects a clock that was reset, unless one part far outweighs the other" {
  before = List.filled_by(6, i => (10m * i, 42s))
  after = List.filled_by(4, i => (5h + 10m * i, 0s))
  expect estimate_of(before + after) == :unclear(6, 4)
  expect estimate_of(before + after[..3]) == :unclear(6, 3)
  expect estimate_of(before[..5] + after[..2]) is :corrected([Part { rival: 2, .. }])
}

test "votes that are thousands of years apart don't stall the search" {
  expect estimate_of([(0h, 42s), (1h, 42s), (2h, 42s), (24h * 2_000_000, 42s)]) is :corrected(..)
}
