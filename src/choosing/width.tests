test "an owner with only a few picks is never handed over, however large the step" {
  expect not is_too_wide_to_improve(8, 5000, 1000)
  expect is_too_wide_to_improve(9, 5000, 1000) and not is_too_wide_to_improve(9, 50, 10)
}

test "an update only hands over past 12 options, and sooner if the owner has to choose often" {
  expect not is_too_wide_for_an_update(12, 1_000_000_000, 1000)
  expect is_too_wide_for_an_update(13, 1_000_000, 3)
  expect not is_too_wide_for_an_update(13, 1_000_000, each(0, 1, 2))
}
