part of plan

import ../assignment {
  exact_picks_need_no_exceptions, missing_at_the_ends, others_are_kept, saves_more_beside_fewer,
  saving_is_what_is_lost,
}
import ./sums { no_greater_sum, same_sum }

spec fn Plan.has(self, surplus: Surplus<Owner>) -> Bool {
  match surplus {
    :grant(owner, bundle) => @assignments.get(owner) is some(given) and given.bundles.has(bundle)
    :bundle(bundle) => bundle < @bundles.size
  }
}

// Each of an unpaid bundle's grants pays, and so saves at least one exception.
spec fn Plan.is_unpaid(self, surplus: Surplus<Owner>, policy: Policy) -> Bool {
  match surplus {
    :grant(owner, bundle) => policy.per_exception * @saving_for(owner, bundle) <= policy.per_grant
    :bundle(bundle) => @grants_of(bundle) <= @saving_from(bundle)
      and policy.per_exception * @saving_from(bundle)
        <= policy.per_bundle + policy.per_grant * @grants_of(bundle)
  }
}

// The bundle pays, and so does each of its grants.
spec fn Plan.pays_throughout(self, bundle: Int, policy: Policy) -> Bool {
  policy.per_exception * @saving_from(bundle)
      > policy.per_bundle + policy.per_grant * @grants_of(bundle)
    and every _, assignment in @assignments { assignment.pays_for(bundle, @bundles, policy) }
}

proof fn no_more_than_proposed<Owner: Key + Copy, Item: Key + Copy>(
  plan: Plan<Owner, Item>,
  proposal: Proposal<Item>,
  owners: Map<Owner, Set<Item>>,
  policy: Policy,
  mode: Mode,
) {
  require plan.follows(proposal, owners, mode), identical(plan.bundles, proposal.bundles)
  claim if proposal.picks.size == owners.size { plan.grants() <= proposal.grants() }
  claim if proposal.keeps_limits(policy) { plan.keeps_limits(policy) }
}

// Proposing each owner's other bundles again leaves out just this one's grants.
proof fn others_are_proposed<Owner: Key + Copy, Item: Key + Copy>(
  plan: Plan<Owner, Item>,
  bundle: Size,
  proposal: Proposal<Item>,
  policy: Policy,
) {
  require proposal.picks.size == plan.assignments.size, proposal.bundles.size <= plan.bundles.size
  require every at in 0..proposal.picks.size {
    proposal.picks[at].size
      == plan.assignments.values()[at].bundles.size
        - plan.assignments.values()[at].grants_of(bundle)
  }

  claim proposal.grants() == plan.grants() - plan.grants_of(bundle)
  claim if plan.keeps_limits(policy) { proposal.keeps_limits(policy) }
}

// What `exceptions_saved_by` counts is what removing the bundle would add.
pub proof fn saving_is_what_removal_adds<Owner: Key + Copy, Item: Key + Copy>(
  plan: Plan<Owner, Item>,
  bundle: Int,
  owners: Map<Owner, Set<Item>>,
  policy: Policy,
) {
  require 0 <= bundle < plan.bundles.size
  require plan.reproduces(owners), plan.is_in_order(owners), plan.adds_up(policy)
  claim plan.exceptions_without(bundle, owners) == plan.exceptions() + plan.saving_from(bundle)

  entries = owners.entry_list()
  assignments = plan.assignments.values()
  prove every at in 0..owners.size {
    identical(plan.assignments.get(entries[at].key), some(assignments[at]))
  }

  prove every at in 0..owners.size {
    assignments[at].exceptions_without(bundle, entries[at].value, plan.bundles)
      == assignments[at].added.size
        + assignments[at].withheld.size
        + assignments[at].saving_from(bundle, plan.bundles)
  } by {
    saving_is_what_is_lost(assignments[at], bundle, entries[at].value, plan.bundles)
  }
}

proof fn paying_bundles_are_needed<Owner: Key + Copy, Item: Key + Copy>(
  plan: Plan<Owner, Item>,
  owners: Map<Owner, Set<Item>>,
  policy: Policy,
) {
  require plan.reproduces(owners), plan.is_in_order(owners), plan.adds_up(policy)
  require plan.every_bundle_pays(policy)
  claim plan.loses_by_any_removal(owners, policy)

  prove every bundle in 0..plan.bundles.size {
    plan.charge_without(bundle, owners, policy) > plan.total_charge
  } by {
    saving_is_what_removal_adds(plan, bundle, owners, policy)
  }
}

// Following the picks that remain leaves the exceptions that `exceptions_without` defines.
proof fn removal_is_as_defined<Owner: Key + Copy, Item: Key + Copy>(
  before: Plan<Owner, Item>,
  bundle: Size,
  proposal: Proposal<Item>,
  after: Plan<Owner, Item>,
  owners: Map<Owner, Set<Item>>,
  policy: Policy,
  mode: Mode,
) {
  require bundle < before.bundles.size
  require before.is_valid_but_for_surplus(owners, policy, mode),
    after.is_valid_but_for_surplus(owners, policy, mode)
  require identical(proposal.bundles, before.bundles.without(bundle)),
    identical(after.bundles, proposal.bundles)
  require after.follows(proposal, owners, mode)
  require every at in 0..owners.size {
    before.assignments.values()[at].leaves(proposal.picks[at], bundle)
  }

  claim after.exceptions() == before.exceptions_without(bundle, owners)

  entries = owners.entry_list()
  had = before.assignments.values()
  has = after.assignments.values()
  prove every at in 0..owners.size {
    identical(before.assignments.get(entries[at].key), some(had[at]))
  }

  prove every at in 0..owners.size {
    identical(after.assignments.get(entries[at].key), some(has[at]))
  }

  prove every at in 0..owners.size {
    has[at].added.size + has[at].withheld.size
      == had[at].exceptions_without(bundle, entries[at].value, before.bundles)
  } by {
    others_are_kept(
      had[at],
      bundle,
      proposal.picks[at],
      has[at],
      entries[at].value,
      before.bundles,
      after.bundles,
      mode,
    )
  }
}

proof fn exact_fit_has_no_exceptions<Owner: Key + Copy, Item: Key + Copy>(
  plan: Plan<Owner, Item>,
  proposal: Proposal<Item>,
  owners: Map<Owner, Set<Item>>,
  policy: Policy,
  mode: Mode,
) {
  require plan.is_valid_but_for_surplus(owners, policy, mode), plan.follows(proposal, owners, mode)
  require identical(plan.bundles, proposal.bundles)
  claim if proposal.fits_exactly(owners) { plan.exceptions() == 0 }

  assignments = plan.assignments.values()
  if proposal.fits_exactly(owners) {
    prove every at in 0..owners.size {
      assignments[at].added.size + assignments[at].withheld.size == 0
    } by {
      exact_picks_need_no_exceptions(
        assignments[at],
        proposal.picks[at],
        owners.values()[at],
        plan.bundles,
        mode,
      )
    }
  }
}

// A strict plan whose bundles all pay costs no more than one with no bundles. Put them in one at a
// time, and each saves more than it costs.
pub proof fn beats_no_bundles<Owner: Key + Copy, Item: Key + Copy>(
  plan: Plan<Owner, Item>,
  owners: Map<Owner, Set<Item>>,
  policy: Policy,
) {
  require plan.is_valid(owners, policy, :strict)
  claim plan.total_charge <= policy.per_exception * owners.values().sum(items => items.size)

  sets = owners.values()
  assignments = plan.assignments.values()

  prove every at in 0..owners.size {
    plan.missing_for(at, 0, owners) == sets[at].size
      and plan.missing_for(at, plan.bundles.size, owners)
        == assignments[at].added.size + assignments[at].withheld.size
  } by {
    missing_at_the_ends(assignments[at], sets[at], plan.bundles)
  }

  same_sum(
    range_list(0, owners.size),
    at => plan.missing_for(at, 0, owners),
    sets,
    items => items.size,
  )
  same_sum(
    range_list(0, owners.size),
    at => plan.missing_for(at, plan.bundles.size, owners),
    assignments,
    each => each.added.size + each.withheld.size,
  )
  prove every each in assignments {
    each.grants_among_first(plan.bundles.size) == each.bundles.size
  }

  prove plan.grants_among_first(plan.bundles.size) == plan.grants()
  first_bundles_pay(plan, plan.bundles.size, owners, policy)
}

proof fn first_bundles_pay<Owner: Key + Copy, Item: Key + Copy>(
  plan: Plan<Owner, Item>,
  count: Int,
  owners: Map<Owner, Set<Item>>,
  policy: Policy,
) {
  require 0 <= count <= plan.bundles.size, plan.is_valid(owners, policy, :strict)
  claim policy.per_bundle * count
      + policy.per_grant * plan.grants_among_first(count)
      + policy.per_exception * plan.missing_with_first(count, owners)
    <= policy.per_exception * plan.missing_with_first(0, owners)

  if count > 0 {
    bundle = count - 1
    assignments = plan.assignments.values()
    first_bundles_pay(plan, bundle, owners, policy)
    prove every each in assignments {
      each.grants_among_first(count) == each.grants_among_first(bundle) + each.grants_of(bundle)
    }

    prove plan.grants_among_first(count) == plan.grants_among_first(bundle) + plan.grants_of(bundle)

    prove every at in 0..owners.size {
      assignments[at].saving_from(bundle, plan.bundles)
        <= plan.missing_for(at, bundle, owners) - plan.missing_for(at, count, owners)
    } by {
      saves_more_beside_fewer(assignments[at], bundle, owners.values()[at], plan.bundles)
    }

    no_greater_sum(
      assignments,
      each => each.saving_from(bundle, plan.bundles),
      range_list(0, owners.size),
      at => plan.missing_for(at, bundle, owners) - plan.missing_for(at, count, owners),
    )
    prove plan.saving_from(bundle)
      <= plan.missing_with_first(bundle, owners) - plan.missing_with_first(count, owners)
  }
}

spec fn Plan.grants_among_first(self, count: Int) -> Int {
  @assignments.values().sum(each => each.grants_among_first(count))
}

// How many items would be missing, over all owners, if only the first `count` bundles existed.
spec fn Plan.missing_with_first(self, count: Int, owners: Map<Owner, Set<Item>>) -> Int {
  range_list(0, owners.size).sum(at => @missing_for(at, count, owners))
}

spec fn Plan.missing_for(self, at: Int, count: Int, owners: Map<Owner, Set<Item>>) -> Int {
  if not (0 <= at < min(owners.size, @assignments.size)) { return 0 }
  @assignments.values()[at].missing_with_first(count, owners.values()[at], @bundles)
}
