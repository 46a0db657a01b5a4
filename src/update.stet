// Changes one owner's set in a finished plan, without a search.
part of plan

import ./cheapest { cheapest_picks }

pub fn revise<Owner: Key + Copy, Item: Key + Copy + Owned>(
  take plan: Plan<Owner, Item>,
  owner: Owner,
  items: Set<Item>,
  policy: Policy,
  mode: Mode,
) -> Plan<Owner, Item> {
  if plan.assignments.get(owner) is some(given) and given.items(plan.bundles) == items {
    return plan
  }

  plan.reassign(owner, items, List.filled_by(plan.bundles.size, at => Size(at)), policy, mode)
  plan.total_charge = policy.total(plan.bundles.size, plan.grant_count(), plan.exception_count())
  plan
}

fn Plan.bundles_of(self, owner: Owner) -> List<Size> {
  given = @assignments.get(owner) else return []
  given.bundles
}

// Gives the owner their cheapest combination of the `offered` bundles. As with the search, the
// choice is only a proposal.
fn Plan.reassign<Owner: Key + Copy, Item: Key + Copy + Owned>(
  edit self,
  owner: Owner,
  items: Set<Item>,
  offered: [Size],
  policy: Policy,
  mode: Mode,
) {
  from owner

  picks = cheapest_picks(items, @bundles, offered, @bundles_of(owner), policy, mode)
  var given = assign(items, @bundles, picks, mode)
  given.revoke_unpaid(@bundles, policy)
  @assignments[owner] = given
}
