import ./sky { usual, votes_of }

const two_parts = Estimate.corrected([sky.part(2h, 3h, 0.0, 0.0), sky.part(5h, 6h, 9.0, 9.0)])

// Each group's votes, by their positions among the points.
fn groups_of(points: [(Duration, Duration)], estimate: Estimate = two_parts) -> List<List<Int>> {
  groups(estimate, votes_of(points), usual).map(group => group.support.map(vote => vote.first))
}

test "each stretch outside the parts has its own group, though they all share a gap" {
  times = [7h, 8h, 0h, 1h, 4h, 4h + 1m]
  expect groups_of(times.map(time => (time, 42s))) == [[2, 3], [4, 5], [0, 1]]
}

test "pairs from a part's first to its last are in no stretch" {
  expect groups_of([2h, 2h + 20m, 2h + 40m, 3h].map(time => (time, 42s))).is_empty()
  expect groups_of([1h, 2h, 3h, 4h, 5h, 6h, 7h].map(time => (time, 42s))).is_empty()
}

test "a group needs two independent pairs that agree, and a correction" {
  expect groups_of([(0s, 42s), (10s, 42s)]) == [[0, 1]]
  expect groups_of([(0s, 42s), (9999ms, 42s)]).is_empty()
  expect groups_of([(0s, 42s), (10s, 44s)]).is_empty()
  expect groups_of([(0s, 42s), (10s, 42s)], each(Estimate.too_few(2), :unclear(4, 4))).is_empty()
}

test "the largest group is given, and the straighter of two" {
  bent = [(7h, 42s), (8h, 42300ms), (9h, 42s)]
  gap = each(20s, 99s)
  level = bent.map(((time, _)) => (time + 1m, gap))
  expect groups_of(bent[..] + level) == [[3, 4, 5]]
  expect groups_of(bent[..] + level[..2]) == [[0, 1, 2]]
}

test "a pair counts though the line that's closest to its group leaves it out" {
  expect groups_of([(7h, 42450ms), (8h, 41550ms), (9h, 42450ms)]) == [[0, 1, 2]]
}
