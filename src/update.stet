// Changes one owner's set in a finished plan, without a search.
part of plan

import ./assignment { is_ascending, is_cut }
import ./choosing/for_update as cheapest { Switcher, cheapest_picks }
import ./grantees { Grantees }
import ./holders { Holders }
import ./terms { Settings }

// Returns the plan with this as the owner's whole set, and a new owner listed last. Pass the
// charges, mode and settings that the plan was made with. The owner gets their cheapest combination
// of its bundles, and nobody else switches, so it may cost more than a fresh search would. A bundle
// is dropped if it stops paying, or if the total is lower with this owner choosing again without
// it. The later ones then move down.
pub fn Plan.updated<Owner: Key + Copy, Item: Key + Copy + Owned>(
  take self,
  owner: Owner,
  items: Set<Item>,
  charges: Charges,
  mode: Mode,
  settings: Settings = Settings {},
) -> Plan<Owner, Item> {
  // This is true of a plan from `find` or `updated`, with the same charges, mode and settings.
  spec was_updatable = (old self).is_updatable(Policy.of(charges, settings), mode)

  claim if was_updatable { result.gives_exactly(owner, items) }
  claim if was_updatable { result.spares_others(old self, owner) }
  claim if was_updatable {
    any kept: List<Size> { result.is_cut_from(old self, kept, owner) }
  }

  claim if was_updatable { result.adds_up(Policy.of(charges, settings)) }
  claim if was_updatable { result.is_updatable(Policy.of(charges, settings), mode) }

  claim result.lists_owners_of(old self, owner)
  claim if (old self).gives_exactly(owner, items) { identical(result, old self) }
  claim if not (old self).assignments.has(owner) { result.changes_only(owner, old self) }

  var kept = List.filled_by(@bundles.size, at => Size(at))
  proof nothing_is_cut(self, self, kept, owner)
  if @assignments.get(owner) is some(given) and given.has_just(items, @bundles) { return self }

  policy = Policy.of(charges, settings)
  previous = @bundles_of(owner)
  prove if was_updatable { @is_orderly(kept, policy, mode) }
  update = @update_for(owner, items, policy, mode)
  @reassign(owner, items, kept, previous, update)

  // Every other bundle was paying without this owner already.
  if previous.all(bundle => @shortfall(bundle, update.position, update) < 0) {
    proof nothing_is_cut(old self, self, kept, owner)
    prove if was_updatable { @every_bundle_pays(policy) } by {
      other_bundles_still_pay(old self, self, owner, policy)
    }
  } else {
    @drop_unpaid(owner, items, edit kept, update)
  }

  prove if was_updatable { @is_lean(policy, mode) }
  prove if was_updatable { @carries_out(old self, kept, owner, items) }
  @total_charge = policy.total(@bundles.size, @grant_count(), @exception_count())
  prove if was_updatable { @is_cut_from(old self, kept, owner) }
  self
}

// What every step of one update works with. None of it changes on the way.
type Update<Item: Key + Copy> {
  // Where the updated owner is listed, or will be if they're new.
  position: Size,
  policy: Policy,
  mode: Mode,
  holders: Holders<Item>,
  grantees: Grantees,
}

// Looking through up to this many of an owner's bundles is quicker than making the indexes.
const few_grants = 64

fn Plan.update_for<Owner: Key + Copy, Item: Key + Copy + Owned>(
  self,
  owner: Owner,
  items: Set<Item>,
  policy: Policy,
  mode: Mode,
) -> Update<Item> {
  claim result.policy == policy and result.mode == mode and result.holders.describes(@bundles)

  position = @assignments.position(owner) else @assignments.size

  // An owner gets no more bundles than they have items.
  if items.size <= few_grants and @assignments.all((_, given) => given.bundles.size <= few_grants) {
    return Update { position, policy, mode, holders: Holders.empty(), grantees: Grantees.empty() }
  }

  grantees = Grantees.of(@assignments, @bundles.size, position)
  Update { position, policy, mode, holders: Holders.of(@bundles), grantees }
}

fn Plan.bundles_of(self, owner: Owner) -> List<Size> {
  given = @assignments.get(owner) else return []
  given.bundles
}

// Gives the owner their cheapest combination of the `offered` bundles. As with the search, the
// choice is only a proposal.
fn Plan.reassign<Owner: Key + Copy, Item: Key + Copy + Owned>(
  edit self,
  owner: Owner,
  items: Set<Item>,
  offered: [Size],
  previous: [Size],
  update: Update<Item>,
) {
  from owner
  proved require update.holders.describes(@bundles)
  claim @lists_owners_of(old self, owner) and @changes_only(owner, old self)
  claim @gives_exactly(owner, items)
  claim if (old self).is_orderly(offered, update.policy, update.mode) {
    @is_orderly(offered, update.policy, update.mode)
  }

  picks = cheapest_picks(items, @bundles, offered, previous, update.policy, update.mode)
  var given = assign(items, @bundles, picks, update.mode)
  given.revoke_unpaid(@bundles, update.holders, update.policy)
  @assignments[owner] = given
}

// Returns the charge for a bundle, less what its paying grants save, apart from any to the
// `ignored` owner. It stops as soon as that's negative, which for most bundles is after a few
// owners.
fn Plan.shortfall(self, bundle: Size, ignored: Int?, update: Update<Item>) -> i128 {
  proved require update.holders.describes(@bundles)
  claim if result < 0 and @has_sound_grants(update.policy) {
    @worth_of(bundle, update.policy) > update.policy.per_bundle
  }

  Update { policy, holders, grantees, .. } = update
  var worth: i128 = 0, start: Size = 0
  while grantees.next(bundle, start) is some(at) and at < @assignments.size {
    decreases @assignments.size - start

    invariant if @has_sound_grants(policy) {
      worth <= @assignments.values()[..start].sum(each => each.worth_of(bundle, @bundles, policy))
    }

    proof later_owners_only_add(self, start, at, bundle, policy)
    start = at + 1
    assignment = @assignments.value_at(at)
    proof worth_of_a_grant(assignment, bundle, @bundles, policy)
    if not assignment.bundles.has(bundle) or at == ignored { continue }
    worth += max(policy.net_saving(assignment.exceptions_saved_by(bundle, @bundles, holders)), 0)
    if worth > policy.per_bundle {
      proof later_owners_only_add(self, at + 1, @assignments.size, bundle, policy)
      break
    }
  }

  policy.per_bundle - worth
}

// Removes bundles until all that are left are worth having, and leaves their old positions in
// `kept`. Only this owner gets to choose again.
fn Plan.drop_unpaid<Owner: Key + Copy, Item: Key + Copy + Owned>(
  edit self,
  owner: Owner,
  items: Set<Item>,
  edit kept: List<Size>,
  update: Update<Item>,
) {
  from owner
  proved require update.holders.describes(@bundles)
  proved require @gives_exactly(owner, items)
  claim @assignments.keys() == old @assignments.keys()
  claim if (old self).is_orderly(old kept, update.policy, update.mode) {
    @is_lean(update.policy, update.mode) and @carries_out(old self, kept, owner, items)
  }

  loop {
    invariant @assignments.keys() == old @assignments.keys()
    invariant if (old self).is_orderly(old kept, update.policy, update.mode) {
      @is_orderly(kept, update.policy, update.mode)
        and @gives_exactly(owner, items)
        and @narrows_others(old self, owner)
    }

    spec before = self

    // The owner's picks go first, since the owner may then take up one that would have gone too.
    has_withdrawn = @withdraw_unpaid(@bundles_of(owner), edit kept, update)
      or @withdraw_unpaid(copy kept, edit kept, update)
    picks = if has_withdrawn {
      @bundles_of(owner)
    } else {
      @withdraw_replaceable(owner, items, edit kept, update) else break
    }

    spec withdrawn = self
    @reassign(owner, items, kept, picks, update)
    prove if (old self).is_orderly(old kept, update.policy, update.mode) {
      @narrows_others(old self, owner)
    } by {
      others_stay_narrowed(old self, before, withdrawn, self, owner)
    }
  }

  spec uncut = self
  @keep_only(kept)
  prove if (old self).is_orderly(old kept, update.policy, update.mode) {
    @is_lean(update.policy, update.mode) and @carries_out(old self, kept, owner, items)
  } by {
    cut_keeps_the_rules(uncut, self, kept, update.policy, update.mode)
    cut_spares_others(old self, uncut, self, kept, owner, items)
  }
}

// Takes each of the `suspects` that doesn't pay from its owners and out of `kept`, and returns
// whether there was one. They're judged in turn, since losing one can make another pay.
fn Plan.withdraw_unpaid(
  edit self,
  suspects: [Size],
  edit kept: List<Size>,
  update: Update<Item>,
) -> Bool {
  proved require update.holders.describes(@bundles)
  spec was_orderly = (old self).is_orderly(old kept, update.policy, update.mode)

  claim @assignments.keys() == old @assignments.keys()
  claim if was_orderly {
    @is_orderly(kept, update.policy, update.mode) and @narrows(old self)
  }

  claim if not result { identical(self, old self) and kept == old kept }
  claim if was_orderly and not result {
    every bundle in suspects { @worth_of(bundle, update.policy) > update.policy.per_bundle }
  }

  var losers = Set<Size>(), is_any_unpaid = false
  for at, bundle in reverse suspects {
    invariant @assignments.keys() == old @assignments.keys()
    invariant if was_orderly {
      @uses_only(kept) and @narrows(old self) and @pays_except_for(losers, update.policy)
    }

    invariant if not is_any_unpaid { identical(self, old self) and kept == old kept }
    invariant if was_orderly and not is_any_unpaid {
      every later in suspects[at..] { @worth_of(later, update.policy) > update.policy.per_bundle }
    }

    if @shortfall(bundle, none, update) < 0 { continue }
    is_any_unpaid = true
    @withdraw(bundle, edit kept, edit losers, update)
  }

  if not is_any_unpaid { return false }

  // Two bundles that overshoot in the same way may only have paid together.
  @revoke_unpaid(losers, update)
  proof narrowing_keeps_order(old self, self, old kept, kept, update.policy, update.mode)
  true
}

// Withdraws each of the owner's bundles whose removal lowers the total, if they choose again.
// Returns what they'd choose, or none if there was no such bundle.
fn Plan.withdraw_replaceable<Owner: Key + Copy, Item: Key + Copy + Owned>(
  edit self,
  owner: Owner,
  items: Set<Item>,
  edit kept: List<Size>,
  update: Update<Item>,
) -> List<Size>? {
  proved require update.holders.describes(@bundles)
  spec was_orderly = (old self).is_orderly(old kept, update.policy, update.mode)

  claim @assignments.keys() == old @assignments.keys()
  claim if was_orderly {
    @is_orderly(kept, update.policy, update.mode) and @narrows(old self)
  }

  claim if result is none { identical(self, old self) and kept == old kept }

  picks = @bundles_of(owner)
  var switcher = Switcher.new(items, @bundles, kept, picks, update.policy, update.mode)
  var losers = Set<Size>(), is_any_replaced = false
  for bundle in reverse picks {
    invariant @assignments.keys() == old @assignments.keys()
    invariant if was_orderly {
      @uses_only(kept) and @narrows(old self) and @pays_except_for(losers, update.policy)
    }

    invariant if not is_any_replaced { identical(self, old self) and kept == old kept }

    allowance = @shortfall(bundle, update.position, update)
    if allowance <= 0 or not switcher.gives_up(bundle, allowance) { continue }
    is_any_replaced = true
    @withdraw(bundle, edit kept, edit losers, update)
  }

  if not is_any_replaced { return none }
  @revoke_unpaid(losers, update)
  proof narrowing_keeps_order(old self, self, old kept, kept, update.policy, update.mode)
  switcher.picks()
}

// Takes a bundle from all of its owners and out of `kept`.
fn Plan.withdraw(
  edit self,
  bundle: Size,
  edit kept: List<Size>,
  edit losers: Set<Size>,
  update: Update<Item>,
) {
  proved require update.holders.describes(@bundles)
  claim @assignments.keys() == old @assignments.keys() and identical(@bundles, old @bundles)
  claim if (old self).uses_only(old kept)
      and (old self).is_tidy()
      and (old self).pays_except_for(old losers, update.policy) {
    @uses_only(kept) and @narrows(old self) and @pays_except_for(losers, update.policy)
  }

  kept = kept.filter(each => each != bundle)
  @revoke_everywhere(bundle, update, edit losers)
  prove if (old self).uses_only(old kept) and (old self).is_tidy() { @uses_only(kept) } by {
    nobody_has_it(old self, self, bundle, old kept, kept)
  }
}

// Takes a bundle from all of its owners, and adds their positions to `losers`.
fn Plan.revoke_everywhere(edit self, bundle: Size, update: Update<Item>, edit losers: Set<Size>) {
  proved require update.holders.describes(@bundles)
  claim @assignments.keys() == old @assignments.keys() and identical(@bundles, old @bundles)
  claim losers.has_all(old losers)
  claim every at in 0..@assignments.size {
    @assignments.values()[at].has_lost(bundle, (old @assignments).values()[at], @bundles)
      and (losers.has(Size(at))
        or identical(@assignments.values()[at], (old @assignments).values()[at]))
  }

  for at in 0..@assignments.size {
    invariant @assignments.keys() == old @assignments.keys() and identical(@bundles, old @bundles)
    invariant losers.has_all(old losers)
    invariant every each in 0..@assignments.size {
      (each >= at
          or @assignments.values()[each]
            .has_lost(bundle, (old @assignments).values()[each], @bundles))
        and ((each < at and losers.has(Size(each)))
          or identical(@assignments.values()[each], (old @assignments).values()[each]))
    }

    if not @assignments.value_at(at).bundles.has(bundle) { continue }
    @assignments.value_at(at).revoke(bundle, @bundles, update.holders)
    losers.add(at)
  }
}

fn Plan.revoke_unpaid(edit self, losers: Set<Size>, update: Update<Item>) {
  proved require update.holders.describes(@bundles)
  spec was_ready = (old self).is_tidy() and (old self).pays_except_for(losers, update.policy)

  claim @assignments.keys() == old @assignments.keys()
  claim if was_ready { @narrows(old self) and @has_sound_grants(update.policy) }

  for at in 0..@assignments.size {
    invariant @assignments.keys() == old @assignments.keys()
    invariant if was_ready {
      @narrows(old self) and @pays_except_for(losers, update.policy) and every earlier in 0..at {
        @assignments.values()[earlier].has_only_paying_grants(@bundles, update.policy)
      }
    }

    if losers.has(at) {
      @assignments.value_at(at).revoke_unpaid(@bundles, update.holders, update.policy)
    }
  }
}

// Removes the bundles that aren't in `kept`, which nobody has by now.
fn Plan.keep_only(edit self, kept: [Size]) {
  claim @assignments.keys() == old @assignments.keys()
  claim if (old self).uses_only(kept) { @renumbers(old self, kept) }

  for at in 0..@assignments.size {
    invariant @assignments.keys() == old @assignments.keys() and identical(@bundles, old @bundles)
    invariant if (old self).uses_only(kept) {
      every each in 0..@assignments.size {
        if each < at {
          @assignments.values()[each].renumbers((old @assignments).values()[each], kept)
        } else {
          identical(@assignments.values()[each], (old @assignments).values()[each])
        }
      }
    }

    @assignments.value_at(at).renumber(kept)
  }

  @bundles = kept.map(at => @bundles[at])
}

// The claims on `updated` are written in terms of these definitions.

// These are the rules that a plan from `find` keeps, and that an update needs and keeps too.
pub spec fn Plan.is_updatable(self, policy: Policy, mode: Mode) -> Bool {
  @is_tidy()
    and (mode is :lenient or @withholds_nothing())
    and @keeps_limits(policy)
    and @every_bundle_pays(policy)
    and @every_grant_pays(policy)
    and @adds_up(policy)
}

spec fn Plan.is_tidy(self) -> Bool {
  every _, assignment in @assignments { assignment.is_tidy(@bundles) }
}

// So nobody has a bundle that holds an item they don't end up with.
spec fn Plan.withholds_nothing(self) -> Bool {
  every _, assignment in @assignments {
    every item: Item { not assignment.withheld.has(item) }
  }
}

// The owners are in the same order as before, and this one is last if they're new.
pub spec fn Plan.lists_owners_of(self, before: Plan<Owner, Item>, owner: Owner) -> Bool {
  owners = before.assignments.keys()
  @assignments.keys() == if before.assignments.has(owner) { owners } else { owners + [owner] }
}

pub spec fn Plan.gives_exactly(self, owner: Owner, items: Set<Item>) -> Bool {
  @assignments.get(owner) is some(assignment)
    and every item: Item { assignment.gives(item, @bundles) == items.has(item) }
}

// Everyone but this owner ends up with exactly the items that they had before.
pub spec fn Plan.spares_others(self, before: Plan<Owner, Item>, owner: Owner) -> Bool {
  every other, had in before.assignments {
    other == owner
      or (@assignments.get(other) is some(has)
        and every item: Item { has.gives(item, @bundles) == had.gives(item, before.bundles) })
  }
}

// The bundles are those that were at the positions in `kept`, in the same order. Nobody but this
// owner has one that they didn't have before.
pub spec fn Plan.is_cut_from(self, before: Plan<Owner, Item>, kept: [Size], owner: Owner) -> Bool {
  is_cut(@bundles, before.bundles, kept) and every other, had in before.assignments {
    other == owner
      or (@assignments.get(other) is some(has) and every at in has.bundles {
        at < kept.size and any position in had.bundles { position == kept[at] }
      })
  }
}

// The bundles, and what everyone but this owner gets, are just as they were.
pub spec fn Plan.changes_only(self, owner: Owner, before: Plan<Owner, Item>) -> Bool {
  identical(@bundles, before.bundles) and every other: Owner {
    other == owner or identical(@assignments.get(other), before.assignments.get(other))
  }
}
