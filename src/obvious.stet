// The exact fits that need no search: a bundle for each different set, or one for each item. The
// search aims to beat them, and falling back on one here is what guarantees it.
import ./assignment { supplies }
import ./plan { Plan, Proposal, settle }
import ./terms { Policy }

part proofs/obvious

// Returns a strict plan, unless an obvious exact fit keeps the limits and would do better.
pub fn or_exact_fit<Owner: Key + Copy, Item: Key + Copy>(
  take plan: Plan<Owner, Item>,
  owners: Map<Owner, Set<Item>>,
  policy: Policy,
) -> Plan<Owner, Item> {
  proved require plan.is_valid(owners, policy, :strict)
  claim result.is_valid(owners, policy, :strict)
  claim rivals_obvious_fits(result, owners, policy)

  fit = cheapest_fit(owners, policy) else return plan
  if is_good_enough(plan, fit.charge(policy), owners, policy) { return plan }
  settle(owners, fit, policy, :strict)
}

// Returns whether the plan costs no more than `ceiling`, and is an exact fit if it has to be.
pub fn is_good_enough<Owner: Key + Copy, Item: Key + Copy>(
  plan: Plan<Owner, Item>,
  ceiling: i128,
  owners: Map<Owner, Set<Item>>,
  policy: Policy,
) -> Bool {
  claim if result { plan.total_charge <= ceiling }
  claim if result
      and policy.per_bundle + policy.per_grant < policy.per_exception
      and (allows_bundle_per_set(owners.values(), policy)
        or allows_bundle_per_item(owners, policy)) {
    plan.exceptions() == 0
  }

  if plan.total_charge > ceiling { return false }
  not policy.favors_exact_fit()
    or plan.exception_count() == 0
    or cheapest_fit(owners, policy) is none
}

// Returns the cheaper of the obvious exact fits that keep the limits, or none if neither does.
fn cheapest_fit<Owner: Key + Copy, Item: Key + Copy>(
  owners: Map<Owner, Set<Item>>,
  policy: Policy,
) -> Proposal<Item>? {
  claim if result is some(fit) { fit.fits_exactly(owners) and fit.keeps_limits(policy) }
  claim if allows_bundle_per_set(owners.values(), policy) {
    result is some(fit)
      and is_as_cheap(
        fit,
        different_sets(owners.values()),
        owners.values().sum(items => min(items.size, 1)),
        policy,
      )
  }

  claim if allows_bundle_per_item(owners, policy) {
    result is some(fit)
      and is_as_cheap(fit, all_items(owners).size, owners.values().sum(items => items.size), policy)
  }

  all = all_items(owners)
  per_set = bundle_per_set(owners, all)
  proof same_sum(per_set.picks, picks => picks.size, owners.values(), items => min(items.size, 1))

  // A bundle for each item never takes fewer grants, so it can only win by taking fewer bundles.
  if all.size <= per_set.bundles.size {
    per_item = bundle_per_item(owners, all)
    is_better =
      per_item.charge(policy) <= per_set.charge(policy) or not per_set.is_within_limits(policy)
    if is_better and per_item.is_within_limits(policy) { return per_item }
  }

  if per_set.is_within_limits(policy) { per_set } else { none }
}

// Returns every item that anyone has.
pub fn all_items<Owner: Key, Item: Key + Copy>(owners: Map<Owner, Set<Item>>) -> Set<Item> {
  claim is_union(result, owners.values())

  var all = Set<Item>()
  for at in 0..owners.size {
    invariant every item: Item {
      all.has(item) == any earlier in 0..at { owners.values()[earlier].has(item) }
    }

    all.add_all(owners.value_at(at))
  }

  all
}

fn bundle_per_item<Owner: Key + Copy, Item: Key + Copy>(
  owners: Map<Owner, Set<Item>>,
  all: Set<Item>,
) -> Proposal<Item> {
  proved require is_union(all, owners.values())
  claim result.fits_exactly(owners)
  claim result.bundles.size == all.size
  claim every at in 0..owners.size { result.picks[at].size == owners.values()[at].size }

  bundles = all.map(item => Set.of([item]))
  prove every at in 0..all.size {
    every item: Item { bundles[at].has(item) == (item == all.keys()[at]) }
  }

  var picks = List<List<Size>>()
  for at in 0..owners.size {
    invariant picks.size == at
    invariant every earlier in 0..at { picks[earlier].size == owners.values()[earlier].size }
    invariant every earlier in 0..at {
      every item: Item {
        supplies(bundles, picks[earlier], item) == owners.values()[earlier].has(item)
      }
    }

    items = owners.value_at(at)
    positions = positions_in(all, items)
    prove every item: Item { supplies(bundles, positions, item) == items.has(item) }
    picks.push(positions)
  }

  Proposal { bundles, picks }
}

fn bundle_per_set<Owner: Key + Copy, Item: Key + Copy>(
  owners: Map<Owner, Set<Item>>,
  all: Set<Item>,
) -> Proposal<Item> {
  proved require is_union(all, owners.values())
  claim result.fits_exactly(owners)
  claim result.bundles.size <= different_sets(owners.values())
  claim every at in 0..owners.size { result.picks[at].size == min(owners.values()[at].size, 1) }

  // A Set can't be a key, so `seen` has the positions of each bundle's items.
  var bundles = List<Set<Item>>(), picks = List<List<Size>>(), seen = Set<List<Size>>()
  for at in 0..owners.size {
    invariant picks.size == at and seen.size == bundles.size
    invariant every bundle in 0..bundles.size {
      are_positions(seen.keys()[bundle], all, bundles[bundle]) and all.has_all(bundles[bundle])
    }

    // Each owner so far has one bundle, which is just their set.
    invariant every earlier in 0..at {
      picks_just(owners.values()[earlier], picks[earlier], bundles)
    }

    invariant bundles.size <= range_list(0, at).count(each => is_new(owners.values(), each))

    items = owners.value_at(at)
    if items.is_empty() {
      picks.push([])
      continue
    }

    key = positions_in(all, items)
    prove every bundle in 0..bundles.size {
      (seen.keys()[bundle] == key) == same_items(bundles[bundle], items)
    } by {
      positions_tell_sets_apart(all, bundles[bundle], seen.keys()[bundle], items, key)
    }

    if seen.position(key) is some(bundle) {
      picks.push([bundle])
    } else {
      proof unseen_set_is_new(owners.values(), at, picks, bundles)
      picks.push([bundles.size])
      bundles.push(items)
      seen.put(key)
    }
  }

  Proposal { bundles, picks }
}

// Returns where the items are in `all`. Equal sets give the same list, whatever their order.
fn positions_in<Item: Key + Copy>(all: Set<Item>, items: Set<Item>) -> List<Size> {
  proved require all.has_all(items)
  claim are_positions(result, all, items) and result.size == items.size

  positions = items.map(item => Size(all.position(item) else panic("`all` has every item")))
  positions.sorted()
}

// The package's claims are written in terms of these definitions.

// The plan rivals a bundle for each different set, and a bundle for each item, where they keep the
// limits.
pub spec fn rivals_obvious_fits<Owner: Key + Copy, Item: Key + Copy>(
  plan: Plan<Owner, Item>,
  owners: Map<Owner, Set<Item>>,
  policy: Policy,
) -> Bool {
  sets = owners.values()
  (if allows_bundle_per_set(sets, policy) {
    plan.rivals_exact_fit(different_sets(sets), sets.sum(items => min(items.size, 1)), policy)
  })
    and if allows_bundle_per_item(owners, policy) {
      plan.rivals_exact_fit(all_items(owners).size, sets.sum(items => items.size), policy)
    }
}

spec fn allows_bundle_per_set<Item: Key + Copy>(sets: [Set<Item>], policy: Policy) -> Bool {
  different_sets(sets) <= policy.max_bundles
    and every items in sets { min(items.size, 1) <= policy.max_per_owner }
}

spec fn allows_bundle_per_item<Owner: Key, Item: Key + Copy>(
  owners: Map<Owner, Set<Item>>,
  policy: Policy,
) -> Bool {
  all_items(owners).size <= policy.max_bundles
    and every items in owners.values() { items.size <= policy.max_per_owner }
}

spec fn is_union<Item: Key + Copy>(all: Set<Item>, sets: [Set<Item>]) -> Bool {
  every item: Item {
    all.has(item) == any at in 0..sets.size { sets[at].has(item) }
  }
}

// How many different sets there are, apart from the empty one.
pub spec fn different_sets<Item: Key + Copy>(sets: [Set<Item>]) -> Int {
  range_list(0, sets.size).count(at => is_new(sets, at))
}

spec fn is_new<Item: Key + Copy>(sets: [Set<Item>], at: Int) -> Bool {
  0 <= at < sets.size
    and not sets[at].is_empty()
    and every earlier in 0..at { not same_items(sets[earlier], sets[at]) }
}

spec fn same_items<Item: Key + Copy>(a: Set<Item>, b: Set<Item>) -> Bool {
  every item: Item { a.has(item) == b.has(item) }
}
