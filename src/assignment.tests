import ./letters { letters }

test "an owner is given what their bundles lack, and denied what they overshoot" {
  assignment = assign(letters("abcx"), [letters("ab"), letters("bcd")], [0, 1], :lenient)
  expect assignment == Assignment { bundles: [0, 1], added: letters("x"), withheld: letters("d") }
  expect assignment.exception_count() == 2
}

test "strict mode refuses a bundle that overshoots" {
  assignment = assign(letters("abcx"), [letters("ab"), letters("bcd")], [0, 1], :strict)
  expect assignment == Assignment { bundles: [0], added: letters("cx"), withheld: Set() }
}

test "picks that are out of order, or repeated, are listed once each in ascending order" {
  bundles = [letters("a"), letters("b"), letters("c")]
  expect assign(letters("abc"), bundles, [2, 0, 2, 1, 0], each(Mode.all)).bundles == [0, 1, 2]
}
