// What holds of a plan partway through an update.
part of plan

import ../assignment { renumbering_is_harmless, worth_of_a_grant }

spec fn Plan.carries_out(
  self,
  before: Plan<Owner, Item>,
  kept: [Size],
  owner: Owner,
  items: Set<Item>,
) -> Bool {
  @gives_exactly(owner, items)
    and @spares_others(before, owner)
    and @is_cut_from(before, kept, owner)
}

spec fn Plan.uses_only(self, kept: [Size]) -> Bool {
  is_ascending(kept)
    and kept.size <= @bundles.size
    and (every at in kept { at < @bundles.size })
    and every _, assignment in @assignments { assignment.picks_from(kept) }
}

// Each owner's assignment is tidy, and each of their grants pays.
spec fn Plan.has_sound_grants(self, policy: Policy) -> Bool {
  every _, assignment in @assignments {
    assignment.is_tidy(@bundles) and assignment.has_only_paying_grants(@bundles, policy)
  }
}

spec fn Plan.pays_except_for(self, losers: Set<Size>, policy: Policy) -> Bool {
  every at in 0..@assignments.size {
    losers.has(Size(at)) or @assignments.values()[at].has_only_paying_grants(@bundles, policy)
  }
}

// Every owner has the same items as before, from some of the same bundles.
spec fn Plan.narrows(self, before: Plan<Owner, Item>) -> Bool {
  identical(@bundles, before.bundles)
    and @assignments.size == before.assignments.size
    and every at in 0..@assignments.size {
      @assignments.values()[at].narrows(before.assignments.values()[at], @bundles)
    }
}

spec fn Plan.narrows_others(self, before: Plan<Owner, Item>, owner: Owner) -> Bool {
  identical(@bundles, before.bundles)
    and @assignments.size == before.assignments.size
    and every at in 0..@assignments.size {
      @assignments.keys()[at] == owner
        or @assignments.values()[at].narrows(before.assignments.values()[at], @bundles)
    }
}

spec fn Plan.renumbers(self, before: Plan<Owner, Item>, kept: [Size]) -> Bool {
  is_cut(@bundles, before.bundles, kept)
    and @assignments.size == before.assignments.size
    and every at in 0..@assignments.size {
      @assignments.values()[at].renumbers(before.assignments.values()[at], kept)
    }
}

// What a bundle saves, less what its grants cost.
spec fn Plan.worth_of(self, bundle: Int, policy: Policy) -> Int {
  @assignments.values().sum(each => each.worth_of(bundle, @bundles, policy))
}

proof fn worth_adds_up<Owner: Key + Copy, Item: Key + Copy>(
  plan: Plan<Owner, Item>,
  bundle: Int,
  policy: Policy,
) {
  claim plan.worth_of(bundle, policy)
    == policy.per_exception * plan.saving_from(bundle) - policy.per_grant * plan.grants_of(bundle)

  all = plan.assignments.values()
  sum_scaled(
    all,
    policy.per_exception,
    each => each.saving_from(bundle, plan.bundles),
    each => policy.per_exception * each.saving_from(bundle, plan.bundles),
  )
  sum_scaled(
    all,
    policy.per_grant,
    each => each.grants_of(bundle),
    each => policy.per_grant * each.grants_of(bundle),
  )
}

proof fn later_owners_only_add<Owner: Key + Copy, Item: Key + Copy>(
  plan: Plan<Owner, Item>,
  count: Int,
  later_count: Int,
  bundle: Size,
  policy: Policy,
) {
  require 0 <= count <= later_count <= plan.assignments.size
  claim if plan.has_sound_grants(policy) {
    plan.assignments.values()[..count].sum(each => each.worth_of(bundle, plan.bundles, policy))
      <= plan.assignments.values()[..later_count]
        .sum(each => each.worth_of(bundle, plan.bundles, policy))
  }

  decreases later_count - count

  if count < later_count {
    worth_of_a_grant(plan.assignments.values()[count], bundle, plan.bundles, policy)
    later_owners_only_add(plan, count + 1, later_count, bundle, policy)
  }
}

// Changing one owner can't stop a bundle from paying, unless they had it.
proof fn other_bundles_still_pay<Owner: Key + Copy, Item: Key + Copy>(
  before: Plan<Owner, Item>,
  after: Plan<Owner, Item>,
  owner: Owner,
  policy: Policy,
) {
  require after.lists_owners_of(before, owner), after.changes_only(owner, before)
  require before.has_sound_grants(policy), after.has_sound_grants(policy)
  require before.every_bundle_pays(policy)
  require if before.assignments.get(owner) is some(had) {
    every bundle in had.bundles { after.worth_of(bundle, policy) > policy.per_bundle }
  }

  claim after.every_bundle_pays(policy)

  had = before.assignments.values()
  has = after.assignments.values()
  prove every at in 0..had.size {
    before.assignments.keys()[at] == owner or identical(has[at], had[at])
  }

  prove every bundle in 0..after.bundles.size {
    policy.per_exception * after.saving_from(bundle)
      > policy.per_bundle + policy.per_grant * after.grants_of(bundle)
  } by {
    worth_adds_up(before, bundle, policy)
    worth_adds_up(after, bundle, policy)
    if not (before.assignments.get(owner) is some(given) and given.bundles.has(Size(bundle))) {
      prove every at in 0..had.size {
        had[at].worth_of(bundle, before.bundles, policy)
          <= has[at].worth_of(bundle, after.bundles, policy)
      } by {
        worth_of_a_grant(has[at], Size(bundle), after.bundles, policy)
      }

      no_greater_sum(
        had,
        each => each.worth_of(bundle, before.bundles, policy),
        has[..had.size],
        each => each.worth_of(bundle, after.bundles, policy),
      )
      later_owners_only_add(after, had.size, has.size, Size(bundle), policy)
    }
  }
}

// Removing bundles that nobody has changes nothing else.
proof fn cut_keeps_the_rules<Owner: Key + Copy, Item: Key + Copy>(
  before: Plan<Owner, Item>,
  after: Plan<Owner, Item>,
  kept: [Size],
  policy: Policy,
  mode: Mode,
) {
  require before.is_mid_update(kept, policy, mode), after.renumbers(before, kept)
  require every bundle in kept { before.worth_of(bundle, policy) > policy.per_bundle }
  claim after.is_updatable_but_for_total(policy, mode)

  had = before.assignments.values()
  has = after.assignments.values()
  prove every at in 0..has.size {
    has[at].is_tidy(after.bundles)
      and has[at].has_only_paying_grants(after.bundles, policy)
      and (every item: Item {
        has[at].gives(item, after.bundles) == had[at].gives(item, before.bundles)
      })
  } by {
    renumbering_is_harmless(had[at], has[at], before.bundles, after.bundles, kept)
  }

  prove every bundle in 0..after.bundles.size {
    policy.per_exception * after.saving_from(bundle)
      > policy.per_bundle + policy.per_grant * after.grants_of(bundle)
  } by {
    was = kept[bundle]
    prove every at in 0..has.size {
      has[at].worth_of(bundle, after.bundles, policy)
        == had[at].worth_of(was, before.bundles, policy)
    } by {
      renumbering_is_harmless(had[at], has[at], before.bundles, after.bundles, kept)
    }

    same_sum(
      has,
      each => each.worth_of(bundle, after.bundles, policy),
      had,
      each => each.worth_of(was, before.bundles, policy),
    )
    worth_adds_up(after, bundle, policy)
  }
}

proof fn nothing_is_cut<Owner: Key + Copy, Item: Key + Copy>(
  before: Plan<Owner, Item>,
  after: Plan<Owner, Item>,
  kept: [Size],
  owner: Owner,
) {
  require after.changes_only(owner, before)
  require kept.size == before.bundles.size, every at in 0..kept.size { kept[at] == at }
  claim if before.is_tidy() {
    after.spares_others(before, owner) and after.is_cut_from(before, kept, owner)
  }
}

// Once a bundle is revoked everywhere, it needn't be kept.
proof fn nobody_has_it<Owner: Key + Copy, Item: Key + Copy>(
  before: Plan<Owner, Item>,
  after: Plan<Owner, Item>,
  bundle: Size,
  were_kept: [Size],
  kept: [Size],
) {
  require before.uses_only(were_kept),
    before.is_tidy(),
    kept == were_kept.filter(at => at != bundle)
  require identical(after.bundles, before.bundles),
    after.assignments.size == before.assignments.size
  require every at in 0..after.assignments.size {
    after.assignments.values()[at].has_lost(bundle, before.assignments.values()[at], after.bundles)
  }

  claim after.uses_only(kept)

  prove every position in were_kept {
    position == bundle or any each in kept { each == position }
  }
}

// Taking grants away breaks no rule on an owner, once those that are left pay.
proof fn narrowing_keeps_the_rules<Owner: Key + Copy, Item: Key + Copy>(
  before: Plan<Owner, Item>,
  after: Plan<Owner, Item>,
  were_kept: [Size],
  kept: [Size],
  policy: Policy,
  mode: Mode,
) {
  claim if before.is_mid_update(were_kept, policy, mode)
      and after.narrows(before)
      and after.uses_only(kept)
      and after.has_sound_grants(policy) {
    after.is_mid_update(kept, policy, mode)
  }
}

// Other owners only lose grants in a round, and keep what's left when this owner chooses again.
proof fn others_stay_narrowed<Owner: Key + Copy, Item: Key + Copy>(
  first: Plan<Owner, Item>,
  before: Plan<Owner, Item>,
  dropped: Plan<Owner, Item>,
  after: Plan<Owner, Item>,
  owner: Owner,
) {
  require before.narrows_others(first, owner), dropped.narrows(before)
  require after.changes_only(owner, dropped)
  require before.assignments.keys() == first.assignments.keys()
  require dropped.assignments.keys() == first.assignments.keys()
  require after.assignments.keys() == first.assignments.keys()
  claim after.narrows_others(first, owner)
}

proof fn cut_spares_others<Owner: Key + Copy, Item: Key + Copy>(
  before: Plan<Owner, Item>,
  uncut: Plan<Owner, Item>,
  after: Plan<Owner, Item>,
  kept: [Size],
  owner: Owner,
  items: Set<Item>,
) {
  require uncut.narrows_others(before, owner), uncut.gives_exactly(owner, items)
  require uncut.is_tidy(), after.renumbers(uncut, kept)
  require uncut.assignments.keys() == before.assignments.keys()
  require after.assignments.keys() == before.assignments.keys()
  claim after.carries_out(before, kept, owner, items)

  keys = before.assignments.keys()
  had = before.assignments.values()
  narrowed = uncut.assignments.values()
  has = after.assignments.values()
  prove every at in 0..keys.size { identical(after.assignments.get(keys[at]), some(has[at])) }

  prove every at in 0..keys.size {
    every item: Item {
      has[at].gives(item, after.bundles) == narrowed[at].gives(item, uncut.bundles)
    }
  } by {
    renumbering_is_harmless(narrowed[at], has[at], uncut.bundles, after.bundles, kept)
  }

  prove every at in 0..keys.size {
    keys[at] == owner or every bundle in has[at].bundles {
      bundle < kept.size and any position in had[at].bundles { position == kept[bundle] }
    }
  }
}
