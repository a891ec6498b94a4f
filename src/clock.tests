import ./sky { dusk }

test "with no correction, there's no error by either clock" {
  found = each(Estimate.too_few(2), :unclear(6, 4))
  expect found.errors_at(dusk) == [0s] and found.errors_at_reading(dusk) == [0s]
}

test "both lines count between two parts' pairs, and elsewhere only the part's own" {
  found = Estimate.corrected([
    sky.part(0h, 1h, 42.0, 42.0),
    sky.part(2h, 3h, 0.0, 0.0),
    sky.part(4h, 5h, -7.0, -7.0),
  ])

  for after_dusk in [-9h, 0h, 1h] { expect found.errors_at(dusk + after_dusk) == [42s] }
  for after_dusk in [1h + 1ms, 2h - 1ms] { expect found.errors_at(dusk + after_dusk) == [42s, 0s] }
  for after_dusk in [2h, 3h] { expect found.errors_at(dusk + after_dusk) == [0s] }
  for after_dusk in [3h + 1ms, 4h - 1ms] { expect found.errors_at(dusk + after_dusk) == [0s, -7s] }
  for after_dusk in [4h, 5h, 19h] { expect found.errors_at(dusk + after_dusk) == [-7s] }
}

test "a reading that a jump repeated or skipped may have had either error" {
  back = Estimate.corrected([sky.part(0h, 3h, 7200.0, 7200.0), sky.part(4h, 8h, 0.0, 0.0)])
  expect back.errors_at_reading(dusk + 3h) == [2h]
  expect back.errors_at_reading(dusk + 5h) == [2h, 0s]
  expect back.errors_at_reading(dusk + 6h) == [0s]

  forward = Estimate.corrected([sky.part(0h, 3h, 0.0, 0.0), sky.part(4h, 8h, 7200.0, 7200.0)])
  expect forward.errors_at_reading(dusk + 3h + 30m) == [0s]
  expect forward.errors_at_reading(dusk + 4h + 30m) == [0s, 2h]
  expect forward.errors_at_reading(dusk + 5h + 30m) == [2h]
}
