import ./letters { letters }

test "an owner is given what their bundles lack, and denied what they overshoot" {
  assignment = assign(letters("abcx"), [letters("ab"), letters("bcd")], [0, 1], :lenient)
  expect assignment == Assignment { bundles: [0, 1], added: letters("x"), withheld: letters("d") }
  expect assignment.exception_count() == 2
}

test "strict mode refuses a bundle that overshoots" {
  assignment = assign(letters("abcx"), [letters("ab"), letters("bcd")], [0, 1], :strict)
  expect assignment == Assignment { bundles: [0], added: letters("cx"), withheld: Set() }
}

test "picks that are out of order, or repeated, are listed once each in ascending order" {
  bundles = [letters("a"), letters("b"), letters("c")]
  expect assign(letters("abc"), bundles, [2, 0, 2, 1, 0], each(Mode.all)).bundles == [0, 1, 2]
}

test "revoking a bundle leaves the owner with the same items" {
  bundles = [letters("abxy"), letters("bcy")]
  var assignment = assign(letters("abcd"), bundles, [0, 1], :lenient)
  assignment.revoke(0, bundles, each(Holders<Char>.empty(), Holders.of(bundles)))
  expect assignment == Assignment { bundles: [1], added: letters("ad"), withheld: letters("y") }
  expect assignment.has_just(letters("abcd"), bundles)
  expect not assignment.has_just(letters(each("abc", "abcdy")), bundles)
}

test "of two grants that make each other needless, only one is revoked" {
  bundles = [letters("abc"), letters("abcd")]
  var assignment = assign(letters("abcd"), bundles, [0, 1], :strict)
  assignment.revoke_unpaid(bundles, Holders.of(bundles), Policy {
    per_bundle: 0,
    per_grant: 1,
    per_exception: 1,
  })

  expect assignment == Assignment { bundles: [1], added: Set(), withheld: Set() }
}
