import ./letters { letters, owners_of }

const policy = Policy { per_bundle: 3, per_exception: 1 }

test "of two bundles that each make the other needless, only one is removed" {
  proposal = Proposal<Char> { bundles: [letters("abc"), letters("abc")], picks: [[0, 1], [0, 1]] }
  plan = settle(owners_of(["abc", "abcd"]), proposal, policy, each(Mode.all))
  expect plan.bundles == [letters("abc")]
  expect plan.assignments[1] == Assignment { bundles: [0], added: letters("d"), withheld: Set() }
  expect plan.exceptions_saved_by(0) == 6
  expect plan.total_charge == 4
}

test "a bundle that only breaks even is removed" {
  proposal = Proposal<Char> { bundles: [letters("abc")], picks: [[0]] }
  plan = settle(owners_of(["abc"]), proposal, policy, :strict)
  expect plan.bundles.is_empty() and plan.exception_count() == 3
}

test "what's withheld counts against a bundle" {
  proposal = Proposal<Char> { bundles: [letters("abcdef")], picks: [[0]] }
  expect settle(owners_of(["abcde"]), proposal, policy, :lenient).exceptions_saved_by(0) == 4
  expect settle(owners_of(["abcd"]), proposal, policy, :lenient).bundles.is_empty()
}

fn items_of(mask: u8) -> Set<Int> {
  Set.of([0, 1, 2, 3, 4].filter(bit => ((mask >> bit) & 1) == 1))
}

test "a bundle saves the exceptions that removing it adds" (rows: List<(u8, u8)>, masks: [u8; 5]) {
  var owners = Map<Int, Set<Int>>()
  for owner, (owned, _) in rows { owners[owner] = items_of(owned) }

  picks = rows.map(((_, picked)) => items_of(picked).map(at => Size(at)))
  before = follow(owners, Proposal<Int> { bundles: masks.map(items_of), picks }, policy, :lenient)
  bundle = each(0..5)
  after = before.without(bundle, owners, policy, :lenient)
  expect after.exception_count() - before.exception_count() == before.exceptions_saved_by(bundle)
}

test "a grant that only breaks even is taken away, and the others stay" {
  proposal = Proposal<Char> {
    bundles: [letters("abcd"), letters("d")],
    picks: [[0], [0], [0, 1], [0]],
  }

  owners = owners_of(["abcd", "abcd", "abcd", "abc"])
  plan = settle(owners, proposal, Policy { ..policy, per_grant: 2 }, :lenient)
  expect plan.bundles == [letters("abcd")] and plan.grant_count() == 3
  expect plan.assignments[3].added == letters("abc") and plan.total_charge == 12
}

test "a bundle has to pay for its grants too" {
  proposal = Proposal<Char> { bundles: [letters("abc")], picks: [[0], [0], [0]] }
  owners = owners_of(["abc", "abc", "abc"])
  expect settle(owners, proposal, Policy { ..policy, per_grant: 1 }, :strict).total_charge == 6
  expect settle(owners, proposal, Policy { ..policy, per_grant: 2 }, :strict).bundles.is_empty()
}

// With all its grants, the bundle "c" would cost more than the one exception that it saves.
test "an exact fit loses its needless grants, and stays exact" {
  proposal = Proposal<Char> {
    bundles: [letters("c"), letters("abc")],
    picks: [[0], [0, 1], [0, 1]],
  }

  cheap = Policy { per_bundle: 0, per_grant: 1, per_exception: 2 }
  plan = settle(owners_of(["c", "abc", "abc"]), proposal, cheap, :strict)
  expect plan.exception_count() == 0 and plan.grant_count() == 3
}

test "what's over a limit is taken from the end, and becomes exceptions" {
  proposal = Proposal<Char> { bundles: [letters("abcd"), letters("wxyz")], picks: [[0, 1], [1]] }
  owners = owners_of(["abcdwxyz", "wxyz"])
  one_each = settle(owners, proposal, Policy { ..policy, max_per_owner: 1 }, each(Mode.all))
  expect one_each.assignments.values().map(given => given.bundles) == [[0], [1]]
  expect one_each.assignments[0].added == letters("wxyz")

  one_in_all = settle(owners, proposal, Policy { ..policy, max_bundles: 1 }, each(Mode.all))
  expect one_in_all.bundles == [letters("abcd")] and one_in_all.exception_count() == 8
}
