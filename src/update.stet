// Changes one owner's set in a finished plan, without a search.
part of plan

import ./cheapest { cheapest_picks }

pub fn revise<Owner: Key + Copy, Item: Key + Copy + Owned>(
  take plan: Plan<Owner, Item>,
  owner: Owner,
  items: Set<Item>,
  policy: Policy,
  mode: Mode,
) -> Plan<Owner, Item> {
  if plan.assignments.get(owner) is some(given) and given.items(plan.bundles) == items {
    return plan
  }

  previous = plan.bundles_of(owner)
  plan.reassign(owner, items, plan.positions(), policy, mode)

  // Any other bundle saves at least as much as it did.
  if not previous.all(bundle => plan.pays(bundle, policy)) {
    plan.drop_unpaid(owner, items, policy, mode)
  }

  plan.total_charge = policy.total(plan.bundles.size, plan.grant_count(), plan.exception_count())
  plan
}

fn Plan.positions(self) -> List<Size> { List.filled_by(@bundles.size, at => Size(at)) }

fn Plan.bundles_of(self, owner: Owner) -> List<Size> {
  given = @assignments.get(owner) else return []
  given.bundles
}

// Gives the owner their cheapest combination of the `offered` bundles. As with the search, the
// choice is only a proposal.
fn Plan.reassign<Owner: Key + Copy, Item: Key + Copy + Owned>(
  edit self,
  owner: Owner,
  items: Set<Item>,
  offered: [Size],
  policy: Policy,
  mode: Mode,
) {
  from owner

  picks = cheapest_picks(items, @bundles, offered, @bundles_of(owner), policy, mode)
  var given = assign(items, @bundles, picks, mode)
  given.revoke_unpaid(@bundles, policy)
  @assignments[owner] = given
}

// Returns whether the bundle's paying grants save more than it costs. It stops as soon as they do,
// which for most bundles is after a few owners.
fn Plan.pays(self, bundle: Size, policy: Policy) -> Bool {
  var worth: i128 = 0
  for _, assignment in @assignments {
    if not assignment.bundles.has(bundle) { continue }
    worth += max(policy.net_saving(assignment.exceptions_saved_by(bundle, @bundles)), 0)
    if worth > policy.per_bundle { return true }
  }

  false
}

// Removes bundles until all that are left pay. Only this owner gets to choose again.
fn Plan.drop_unpaid<Owner: Key + Copy, Item: Key + Copy + Owned>(
  edit self,
  owner: Owner,
  items: Set<Item>,
  policy: Policy,
  mode: Mode,
) {
  from owner

  var kept = @positions()

  // The owner's picks go first, since the owner may then take up one that would have gone too.
  while @withdraw_unpaid(@bundles_of(owner), edit kept, policy)
      or @withdraw_unpaid(copy kept, edit kept, policy) {
    @reassign(owner, items, kept, policy, mode)
  }

  for _, edit assignment in @assignments { assignment.renumber(kept) }
  @bundles = kept.map(at => @bundles[at])
}

// Takes each of the `suspects` that doesn't pay from its owners and out of `kept`, and returns
// whether there was one. They're judged in turn, since losing one can make another pay.
fn Plan.withdraw_unpaid(
  edit self,
  suspects: [Size],
  edit kept: List<Size>,
  policy: Policy,
) -> Bool {
  var losers = Set<Size>(), is_any_unpaid = false
  for bundle in reverse suspects {
    if @pays(bundle, policy) { continue }
    is_any_unpaid = true
    kept.retain(at => at != bundle)
    for at in 0..@assignments.size {
      if not @assignments.value_at(at).bundles.has(bundle) { continue }
      @assignments.value_at(at).revoke(bundle, @bundles)
      losers.add(at)
    }
  }

  // Two bundles that overshoot in the same way may only have paid together.
  for at in losers { @assignments.value_at(at).revoke_unpaid(@bundles, policy) }
  is_any_unpaid
}
