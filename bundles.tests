import ./src/letters { letters, owners_of }

fn per_bundle(charge: Charge) -> Charges { Charges { per_bundle: charge, per_exception: 1 } }

test "mixtures of two packs come apart, and a stray item is added by itself" {
  plan = find(owners_of(["abcd", "xyz", "abcdxyz", "abcdq"]), per_bundle(3), each(Mode.all))
  expect plan.bundles == [letters("abcd"), letters("xyz")]
  expect plan.assignments[2] == Assignment<Char> { bundles: [0, 1], added: Set(), withheld: Set() }
  expect plan.assignments[3]
    == Assignment<Char> { bundles: [0], added: letters("q"), withheld: Set() }
  expect plan.total_charge == 7
}

test "no owners, or owners with nothing, cost nothing" {
  owners = owners_of(["", ""][..each(0..=2)])
  plan = find(owners, per_bundle(0), each(Mode.all))
  expect plan.bundles.is_empty() and plan.total_charge == 0
  expect plan.assignments.keys() == owners.keys()
}

test "the owners come back in the order they were given" {
  owners =
    Map.of_pairs([(7, letters("abc")), (2, letters("")), (9, letters("x")), (1, letters("cba"))])
  expect find(owners, per_bundle(1), each(Mode.all)).assignments.keys() == [7, 2, 9, 1]
}

test "free exceptions leave no bundles, and free bundles leave no exceptions" {
  owners = owners_of(["ab", "bc", "abc", "d"])
  mode = each(Mode.all)
  expect find(owners, Charges { per_bundle: each(0, 1), per_exception: 0 }, mode).bundles.is_empty()
  expect find(owners, per_bundle(0), mode).exception_count() == 0
}

test "the largest charges don't overflow" {
  most = Int.max_value()
  charges = Charges { per_bundle: most, per_exception: most }
  plan = find(owners_of(["ab", "abc", "xy"]), charges, each(Mode.all))
  expect plan.total_charge == i128(most) * 3
}

test "only lenient mode finds a pack that nobody has all of" {
  owners = owners_of(["bcdef", "acdef", "abdef", "abcef", "abcdf", "abcde"])
  lenient = find(owners, per_bundle(20), :lenient)
  expect lenient.bundles == [letters("abcdef")]
  expect lenient.assignments[0].withheld == letters("a")
  expect find(owners, per_bundle(20), :strict).bundles.is_empty()
}

// "bcegi" looks worth a bundle, but its owners do better with "degh", "abdi" and "cdfh" together.
// Each capital letter has enough owners to add a bundle to the plan, and affects nobody else.
test "a bundle isn't kept if its owners could switch to a combination, in a plan of any size" {
  capitals = each(0..=20)
  var words: List<Str> = ["degh", "bcefgi", "cdfh", "cg", "abceghi", "abdi"]
  for at in 0..capitals { words.grow_by(4, "ABCDEFGHIJKLMNOPQRST"[at..at + 1]) }

  plan = find(owners_of(words), per_bundle(3), :lenient)
  expect not plan.bundles.has(letters("bcegi"))
  expect plan.total_charge == 16 + 3 * capitals
}
