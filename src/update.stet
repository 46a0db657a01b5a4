// Changes one owner's set in a finished plan, without a search.
part of plan

import ./assignment { is_ascending, is_cut }
import ./choosing/for_update { cheapest_picks }
import ./grantees { Grantees }
import ./terms { Settings }

// Returns the plan with this as the owner's whole set, and a new owner listed last. Pass the
// charges, mode and settings that the plan was made with. The owner gets their cheapest combination
// of its bundles, and nobody else switches, so it may cost more than a fresh search would. A bundle
// is dropped if it stops paying, or if the total is lower with this owner choosing again without
// it. The later ones then move down.
pub fn Plan.updated<Owner: Key + Copy, Item: Key + Copy + Owned>(
  take self,
  owner: Owner,
  items: Set<Item>,
  charges: Charges,
  mode: Mode,
  settings: Settings = Settings {},
) -> Plan<Owner, Item> {
  // This is true of a plan from `find` or `updated`, with the same charges, mode and settings.
  spec was_updatable = (old self).is_updatable(Policy.of(charges, settings), mode)

  claim if was_updatable { result.gives_exactly(owner, items) }
  claim if was_updatable { result.spares_others(old self, owner) }
  claim if was_updatable {
    any kept: List<Size> { result.is_cut_from(old self, kept, owner) }
  }

  claim if was_updatable { result.adds_up(Policy.of(charges, settings)) }
  claim if was_updatable { result.is_updatable(Policy.of(charges, settings), mode) }

  claim result.lists_owners_of(old self, owner)
  claim if (old self).gives_exactly(owner, items) { identical(result, old self) }
  claim if not (old self).assignments.has(owner) { result.changes_only(owner, old self) }

  var kept = List.filled_by(@bundles.size, at => Size(at))
  proof nothing_is_cut(self, self, kept, owner)
  if @assignments.get(owner) is some(given) and given.has_just(items, @bundles) { return self }

  policy = Policy.of(charges, settings)
  previous = @bundles_of(owner)
  prove if was_updatable { @is_mid_update(kept, policy, mode) }
  update = @update_for(owner, items, policy, mode)
  @reassign(owner, items, kept, previous, update)

  // Every other bundle was paying without this owner already.
  if previous.all(bundle => @shortfall(bundle, update.position, update) < 0) {
    proof nothing_is_cut(old self, self, kept, owner)
    prove if was_updatable { @every_bundle_pays(policy) } by {
      other_bundles_still_pay(old self, self, owner, policy)
    }
  } else {
    @drop_needless(owner, items, edit kept, update)
  }

  prove if was_updatable { @is_updatable_but_for_total(policy, mode) }
  prove if was_updatable { @carries_out(old self, kept, owner, items) }
  @total_charge = policy.total(@bundles.size, @grant_count(), @exception_count())
  prove if was_updatable { @is_cut_from(old self, kept, owner) }
  self
}

// What every step of one update works with. None of it changes on the way.
type Update<Item: Key + Copy> {
  // Where the updated owner is listed, or will be if they're new.
  position: Size,
  policy: Policy,
  mode: Mode,
  holders: Holders<Item>,
  grantees: Grantees,
}

// Looking through up to this many of an owner's bundles is quicker than making the indexes.
const few_grants = 64

fn Plan.update_for<Owner: Key + Copy, Item: Key + Copy + Owned>(
  self,
  owner: Owner,
  items: Set<Item>,
  policy: Policy,
  mode: Mode,
) -> Update<Item> {
  claim result.policy == policy and result.mode == mode and result.holders.describes(@bundles)

  position = @assignments.position(owner) else @assignments.size

  // An owner gets no more bundles than they have items.
  if items.size <= few_grants and @assignments.all((_, given) => given.bundles.size <= few_grants) {
    return Update { position, policy, mode, holders: Holders.empty(), grantees: Grantees.empty() }
  }

  grantees = Grantees.of(@assignments, @bundles.size, position)
  Update { position, policy, mode, holders: Holders.of(@bundles), grantees }
}

fn Plan.bundles_of(self, owner: Owner) -> List<Size> {
  given = @assignments.get(owner) else return []
  given.bundles
}

// Gives the owner their cheapest combination of the `offered` bundles. As with the search, the
// choice is only a proposal.
fn Plan.reassign<Owner: Key + Copy, Item: Key + Copy + Owned>(
  edit self,
  owner: Owner,
  items: Set<Item>,
  offered: [Size],
  previous: [Size],
  update: Update<Item>,
) {
  from owner
  proved require update.holders.describes(@bundles)
  claim @lists_owners_of(old self, owner) and @changes_only(owner, old self)
  claim @gives_exactly(owner, items)
  claim if (old self).is_mid_update(offered, update.policy, update.mode) {
    @is_mid_update(offered, update.policy, update.mode)
  }

  picks = cheapest_picks(items, @bundles, offered, previous, update.policy, update.mode)
  var given = assign(items, @bundles, picks, update.mode)
  given.revoke_unpaid(@bundles, update.holders, update.policy)
  @assignments[owner] = given
}

// The claims on `updated` are written in terms of these definitions.

spec fn Plan.is_tidy(self) -> Bool {
  every _, assignment in @assignments { assignment.is_tidy(@bundles) }
}

// So nobody has a bundle that holds an item they don't end up with.
spec fn Plan.withholds_nothing(self) -> Bool {
  every _, assignment in @assignments {
    every item: Item { not assignment.withheld.has(item) }
  }
}

// The owners are in the same order as before, and this one is last if they're new.
pub spec fn Plan.lists_owners_of(self, before: Plan<Owner, Item>, owner: Owner) -> Bool {
  owners = before.assignments.keys()
  @assignments.keys() == if before.assignments.has(owner) { owners } else { owners + [owner] }
}

pub spec fn Plan.gives_exactly(self, owner: Owner, items: Set<Item>) -> Bool {
  @assignments.get(owner) is some(assignment)
    and every item: Item { assignment.gives(item, @bundles) == items.has(item) }
}

// Everyone but this owner ends up with exactly the items that they had before.
pub spec fn Plan.spares_others(self, before: Plan<Owner, Item>, owner: Owner) -> Bool {
  every other, had in before.assignments {
    other == owner
      or (@assignments.get(other) is some(has)
        and every item: Item { has.gives(item, @bundles) == had.gives(item, before.bundles) })
  }
}

// The bundles are those that were at the positions in `kept`, in the same order. Nobody but this
// owner has one that they didn't have before.
pub spec fn Plan.is_cut_from(self, before: Plan<Owner, Item>, kept: [Size], owner: Owner) -> Bool {
  is_cut(@bundles, before.bundles, kept) and every other, had in before.assignments {
    other == owner
      or (@assignments.get(other) is some(has) and every at in has.bundles {
        at < kept.size and any position in had.bundles { position == kept[at] }
      })
  }
}

// The bundles, and what everyone but this owner gets, are just as they were.
pub spec fn Plan.changes_only(self, owner: Owner, before: Plan<Owner, Item>) -> Bool {
  identical(@bundles, before.bundles) and every other: Owner {
    other == owner or identical(@assignments.get(other), before.assignments.get(other))
  }
}
