test "a hurried search needs over 1%, a constrained one half of that, and any other nothing" {
  is_constrained = each(false, true)
  expect Pace.hurried.is_enough_gain(1000, 989, is_constrained)
  expect not Pace.hurried.is_enough_gain(1000, 990, is_constrained)
  expect Pace.patient.is_enough_gain(1000, 995, is_constrained)
  expect Pace.patient.is_enough_gain(1000, each(996, 1000), is_constrained) == not is_constrained
}

test "a lenient search is given up if eight more rounds wouldn't catch up" {
  expect not Pace.patient.is_too_far_behind(116, 108, 100)
  expect Pace.patient.is_too_far_behind(115, 108, 100)
  expect not Pace.hurried.is_too_far_behind(109, 108, 100)
  expect Pace.hurried.is_too_far_behind(110, 109, 100)
}

test "only a patient lenient search is given up for costing over twice as much" {
  expect Pace.patient.is_too_far_behind(900, 201, 100)
  expect not Pace.hurried.is_too_far_behind(900, 201, 100)
}
