import ./letters { letters, owners_of }

// Returns what becomes of a proposal that gives every owner all of these bundles.
fn checked(owned: [Str], bundles: [Str], policy: Policy) -> Plan<Int, Char> {
  owners = owners_of(owned)
  proposal = Proposal<Char> {
    bundles: bundles.map(word => letters(word)),
    picks: List.filled(owned.size, List.filled_by(bundles.size, at => at)),
  }

  or_exact_fit(settle(owners, proposal, policy, :strict), owners, policy)
}

const usual = Policy { per_bundle: 2, per_exception: 1 }

test "if nothing is proposed, each different set gets a bundle, whatever its order" {
  plan = checked(["abcd", "", "dcba", "abxy"], [], usual)
  expect plan.bundles == [letters("abcd"), letters("abxy")] and plan.total_charge == 4
}

test "where there are fewer items than sets, each item gets a bundle" {
  plan = checked(["ab", "bc", "ac", "abc"], [], usual)
  expect plan.bundles == [letters("a"), letters("b"), letters("c")] and plan.total_charge == 6
}

test "an obvious plan still loses the bundles that don't pay" {
  plan = checked(["abcd", "abcd", "x"], [], usual)
  expect plan.bundles == [letters("abcd")] and plan.total_charge == 3
}

test "a plan that's as cheap as the obvious ones is kept" {
  plan = checked(["abcx", "abcy"], ["abc"], usual)
  expect plan.bundles == [letters("abc")] and plan.total_charge == 4
}

test "if a bundle costs less than an exception, a plan that has one isn't kept" {
  cheap_bundles = Policy { per_bundle: 9, per_exception: 10 }
  plan = checked(["ab", "cd", "abcd", "ef", "abef", "x"], ["ab", "cd", "ef"], cheap_bundles)
  expect plan.exception_count() == 0
}

test "the obvious plans are charged for their grants" {
  plan =
    checked(["ab", "bc", "ac", "abc"], [], Policy { per_bundle: 2, per_grant: 1, per_exception: 4 })
  expect plan.bundles.size == 4 and plan.grant_count() == 4 and plan.total_charge == 12
}

test "an obvious plan only counts if it keeps both limits" {
  owned: List<Str> = ["ab", "bc", "ac", "abc"]
  expect checked(owned, [], Policy { ..usual, max_per_owner: 3, max_bundles: 3 }).total_charge == 6
  expect checked(owned, [], Policy { ..usual, max_bundles: 2 }).bundles.is_empty()

  cheap_bundles = Policy { per_bundle: 1, per_exception: 2, max_per_owner: 2 }
  expect checked(owned, [], cheap_bundles).bundles.size == 4
  expect checked(owned, [], Policy { ..cheap_bundles, max_bundles: 3 }).bundles.is_empty()
}

test "a plan is good enough up to the ceiling, but not with an exception that a bundle would beat" {
  proposal = Proposal<Char> { bundles: [letters("abcd")], picks: [[0], [0]] }
  owners = owners_of(["abcd", "abc"])
  plan = settle(owners, proposal, Policy { per_bundle: 3, per_exception: 1 }, :lenient)
  expect is_good_enough(plan, 4, owners, usual) and not is_good_enough(plan, 3, owners, usual)
  expect is_good_enough(plan, 99, owners, Policy { per_bundle: 2, per_exception: 2 })

  cheap_bundles = Policy { per_bundle: 1, per_exception: 2 }
  expect not is_good_enough(plan, 99, owners, cheap_bundles)
  expect is_good_enough(plan, 99, owners, Policy { ..cheap_bundles, per_grant: 1 })
  expect is_good_enough(plan, 99, owners, Policy { ..cheap_bundles, max_bundles: 1 })
}
