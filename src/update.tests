import ./letters { letters, owners_of }

// Makes a lenient plan by hand, in which everything pays, and gives its first owner a new set.
fn updated(
  words: [Str],
  bundles: [Str],
  picks: [List<Size>],
  per_bundle: Size,
  new_set: Str,
) -> Plan<Int, Char> {
  charges = Charges { per_bundle, per_exception: 1 }
  proposal = Proposal<Char> { bundles: bundles.map(word => letters(word)), picks }
  plan = settle(owners_of(words), proposal, Policy.of(charges), :lenient)
  expect plan.assignments.map((_, given) => given.bundles) == picks
  plan.updated(0, letters(new_set), charges, :lenient)
}

test "another owner doesn't switch to a bundle that could replace a dropped one" {
  plan = updated(["abc", "abc", "ab", "ab"], ["abc", "ab"], [[0], [0], [1], [1]], 3, "")
  expect plan.bundles == [letters("ab")]
  expect plan.assignments[1] == Assignment { bundles: [], added: letters("abc"), withheld: Set() }
}

test "of two bundles that stop paying, one stays if it pays without the other" {
  plan = updated(["abcxy", "abcxy"], ["abcx", "abcy"], [[0, 1], [0, 1]], 1, "")
  expect plan.bundles == [letters("abcx")] and plan.assignments[1].added == letters("y")
}

// The second owner only gains from the two bundles together.
test "a dropped bundle can take another grant with it, and that can take its bundle" {
  per_bundle = each(4, 5)
  plan = updated(["abxyz", "abcd", "cdxyz"], ["abxyz", "cdxyz"], [[0], [0, 1], [1]], per_bundle, "")
  expect plan.assignments[1] == Assignment { bundles: [], added: letters("abcd"), withheld: Set() }
  expect plan.bundles.size == if per_bundle == 4 { 1 } else { 0 }
  expect plan.total_charge == 4 + per_bundle
}

test "an owner whose pick is dropped chooses again, and can keep another bundle paying" {
  plan = updated(["abcdefghx", "abcx"], ["abcdefgh", "abcx"], [[0, 1], [1]], 4, "abcdef")
  expect plan.bundles == [letters("abcx")]
  expect plan.assignments[0]
    == Assignment { bundles: [0], added: letters("def"), withheld: letters("x") }
}
