// The rules that a plan keeps at each stage of a search or an update. Each definition adds to an
// earlier one. An arrow points from fewer rules to more:
//
//   is_valid_but_for_surplus -> is_valid -> is_valid_and_cheap
//   keeps_rules_on_grants -> is_mid_update
//   keeps_rules_on_grants -> is_updatable_but_for_total -> is_updatable -> is_valid
//
// The first line compares a plan with its table. An update has no table, so the others judge the
// plan by itself. The lemma at the end proves the last arrow.
//
// A single rule, such as `keeps_limits`, is a spec function too. Where the code has to test one, it
// has a function of its own, such as `is_within_limits`, so that one slip can't change both.
part of plan

import ./obvious { rivals_obvious_fits }

// A proposal that's been followed. It may have a surplus of grants or bundles, which don't pay or
// are over a limit.
spec fn Plan.is_valid_but_for_surplus(
  self,
  owners: Map<Owner, Set<Item>>,
  policy: Policy,
  mode: Mode,
) -> Bool {
  @reproduces(owners)
    and (mode is :lenient or @stays_within(owners))
    and @is_in_order(owners)
    and @adds_up(policy)
}

// What `settle` returns, once the surplus is gone.
pub spec fn Plan.is_valid(self, owners: Map<Owner, Set<Item>>, policy: Policy, mode: Mode) -> Bool {
  @is_valid_but_for_surplus(owners, policy, mode)
    and @loses_by_any_removal(owners, policy)
    and @every_bundle_pays(policy)
    and @every_grant_pays(policy)
    and @keeps_limits(policy)
}

// What `find` returns, which costs no more than any obvious plan.
internal spec fn Plan.is_valid_and_cheap(
  self,
  owners: Map<Owner, Set<Item>>,
  policy: Policy,
  mode: Mode,
) -> Bool {
  @is_valid(owners, policy, mode)
    and @total_charge <= policy.per_exception * owners.values().sum(items => items.size)
    and rivals_obvious_fits(self, owners, policy)
}

// What holds between all the steps of an update: each grant pays, and is allowed.
spec fn Plan.keeps_rules_on_grants(self, policy: Policy, mode: Mode) -> Bool {
  @has_sound_grants(policy) and @keeps_limits(policy) and (mode is :lenient or @withholds_nothing())
}

// An update that's still dropping bundles. Those outside `kept` have no owners, and those in it may
// not pay.
spec fn Plan.is_mid_update(self, kept: [Size], policy: Policy, mode: Mode) -> Bool {
  @keeps_rules_on_grants(policy, mode) and @uses_only(kept)
}

// An update that has only its total left to work out.
spec fn Plan.is_updatable_but_for_total(self, policy: Policy, mode: Mode) -> Bool {
  @keeps_rules_on_grants(policy, mode) and @every_bundle_pays(policy)
}

// What `updated` needs, and returns.
pub spec fn Plan.is_updatable(self, policy: Policy, mode: Mode) -> Bool {
  @is_updatable_but_for_total(policy, mode) and @adds_up(policy)
}

pub proof fn valid_plan_is_updatable<Owner: Key + Copy, Item: Key + Copy>(
  plan: Plan<Owner, Item>,
  owners: Map<Owner, Set<Item>>,
  policy: Policy,
  mode: Mode,
) {
  require plan.is_valid(owners, policy, mode)
  claim plan.is_updatable(policy, mode)

  assignments = plan.assignments.values()
  prove every at in 0..owners.size {
    identical(plan.assignments.get(owners.keys()[at]), some(assignments[at]))
  }

  prove every at in 0..owners.size {
    assignments[at].is_sound(owners.values()[at], plan.bundles, mode)
  }
}
