// Takes away the bundles that an update has left needless.
//
// To *revoke* is to take one grant from one owner, who gets exceptions in its place. To *drop* a
// bundle is to revoke all of its grants, and strike it from the list `kept`. It holds its position
// until the end, so that the others needn't be numbered again each time.
part of plan

import ./choosing/for_update { Switcher }

// Drops bundles until there's no cause to drop any that's left, and leaves their old positions in
// `kept`. Only this owner gets to choose again.
fn Plan.drop_needless<Owner: Key + Copy, Item: Key + Copy + Owned>(
  edit self,
  owner: Owner,
  items: Set<Item>,
  edit kept: List<Size>,
  update: Update<Item>,
) {
  from owner
  proved require update.holders.describes(@bundles)
  proved require @gives_exactly(owner, items)
  claim @assignments.keys() == old @assignments.keys()
  claim if (old self).is_mid_update(old kept, update.policy, update.mode) {
    @is_updatable_but_for_total(update.policy, update.mode)
      and @carries_out(old self, kept, owner, items)
  }

  loop {
    invariant @assignments.keys() == old @assignments.keys()
    invariant if (old self).is_mid_update(old kept, update.policy, update.mode) {
      @is_mid_update(kept, update.policy, update.mode)
        and @gives_exactly(owner, items)
        and @narrows_others(old self, owner)
    }

    spec before = self

    // The owner's picks go first, since the owner may then take up one that would have gone too.
    own = @bundles_of(owner)
    picks = @drop_each(own, :unpaid, owner, edit kept, update)
      else @drop_each(copy kept, :unpaid, owner, edit kept, update)
      else @drop_each(own, @replaceable(items, own, kept, update), owner, edit kept, update)
      else break

    spec dropped = self
    @reassign(owner, items, kept, picks, update)
    prove if (old self).is_mid_update(old kept, update.policy, update.mode) {
      @narrows_others(old self, owner)
    } by {
      others_stay_narrowed(old self, before, dropped, self, owner)
    }
  }

  spec uncut = self
  @keep_only(kept)
  prove if (old self).is_mid_update(old kept, update.policy, update.mode) {
    @is_updatable_but_for_total(update.policy, update.mode)
      and @carries_out(old self, kept, owner, items)
  } by {
    cut_keeps_the_rules(uncut, self, kept, update.policy, update.mode)
    cut_spares_others(old self, uncut, self, kept, owner, items)
  }
}

// Why a bundle is dropped. An unpaid one costs at least what it saves. A replaceable one may pay,
// but the total is lower without it, if the updated owner switches to others.
type Cause = unpaid | replaceable(Switcher)

fn Plan.replaceable<Owner: Key + Copy, Item: Key + Copy + Owned>(
  self,
  items: Set<Item>,
  own: [Size],
  kept: [Size],
  update: Update<Item>,
) -> Cause {
  :replaceable(Switcher.new(items, @bundles, kept, own, update.policy, update.mode))
}

// Drops each of the `suspects` that the cause applies to. They're judged in turn, from the last,
// since losing one can make another pay. Returns the picks that the owner should choose again from,
// or none if nothing was dropped.
fn Plan.drop_each(
  edit self,
  suspects: [Size],
  take cause: Cause,
  owner: Owner,
  edit kept: List<Size>,
  update: Update<Item>,
) -> List<Size>? {
  proved require update.holders.describes(@bundles)
  spec was_mid_update = (old self).is_mid_update(old kept, update.policy, update.mode)

  claim @assignments.keys() == old @assignments.keys()
  claim if was_mid_update {
    @is_mid_update(kept, update.policy, update.mode) and @narrows(old self)
  }

  claim if result is none { identical(self, old self) and kept == old kept }
  claim if was_mid_update and result is none and old cause is :unpaid {
    every bundle in suspects { @worth_of(bundle, update.policy) > update.policy.per_bundle }
  }

  var losers = Set<Size>(), has_dropped = false
  for at, bundle in reverse suspects {
    // A caller's program proves this again for its own types, so it's spelled out.
    invariant @assignments.keys() == old @assignments.keys()
    invariant if was_mid_update {
      @uses_only(kept) and @narrows(old self) and @pays_except_for(losers, update.policy)
    }

    invariant if not has_dropped { identical(self, old self) and kept == old kept }
    invariant (cause is :unpaid) == (old cause is :unpaid)
    invariant if was_mid_update and not has_dropped and cause is :unpaid {
      every later in suspects[at..] { @worth_of(later, update.policy) > update.policy.per_bundle }
    }

    if not @has_cause(bundle, edit cause, update) { continue }
    has_dropped = true
    @drop(bundle, edit kept, edit losers, update)
  }

  if not has_dropped { return none }

  // Two bundles that overshoot in the same way may only have paid together.
  @revoke_unpaid(losers, update)
  proof narrowing_keeps_the_rules(old self, self, old kept, kept, update.policy, update.mode)
  match cause {
    :unpaid => @bundles_of(owner)
    :replaceable(switcher) => switcher.picks()
  }
}

// If the bundle is replaceable, the switcher does without it from now on.
fn Plan.has_cause(self, bundle: Size, edit cause: Cause, update: Update<Item>) -> Bool {
  proved require update.holders.describes(@bundles)
  claim (cause is :unpaid) == (old cause is :unpaid)
  claim if not result and cause is :unpaid and @has_sound_grants(update.policy) {
    @worth_of(bundle, update.policy) > update.policy.per_bundle
  }

  match edit cause {
    :unpaid => @shortfall(bundle, none, update) >= 0
    :replaceable(switcher) => {
      allowance = @shortfall(bundle, update.position, update)
      allowance > 0 and switcher.gives_up(bundle, allowance)
    }
  }
}

// Returns the charge for a bundle, less what its paying grants save, apart from any to the
// `ignored` owner. It stops as soon as that's negative, which for most bundles is after a few
// owners.
fn Plan.shortfall(self, bundle: Size, ignored: Int?, update: Update<Item>) -> i128 {
  proved require update.holders.describes(@bundles)
  claim if result < 0 and @has_sound_grants(update.policy) {
    @worth_of(bundle, update.policy) > update.policy.per_bundle
  }

  Update { policy, holders, grantees, .. } = update
  var worth: i128 = 0, start: Size = 0
  while grantees.next(bundle, start) is some(at) and at < @assignments.size {
    decreases @assignments.size - start

    invariant if @has_sound_grants(policy) {
      worth <= @assignments.values()[..start].sum(each => each.worth_of(bundle, @bundles, policy))
    }

    proof later_owners_only_add(self, start, at, bundle, policy)
    start = at + 1
    assignment = @assignments.value_at(at)
    proof worth_of_a_grant(assignment, bundle, @bundles, policy)
    if not assignment.bundles.has(bundle) or at == ignored { continue }
    worth += max(policy.net_saving(assignment.exceptions_saved_by(bundle, @bundles, holders)), 0)
    if worth > policy.per_bundle {
      proof later_owners_only_add(self, at + 1, @assignments.size, bundle, policy)
      break
    }
  }

  policy.per_bundle - worth
}

fn Plan.drop(
  edit self,
  bundle: Size,
  edit kept: List<Size>,
  edit losers: Set<Size>,
  update: Update<Item>,
) {
  proved require update.holders.describes(@bundles)
  claim @assignments.keys() == old @assignments.keys() and identical(@bundles, old @bundles)
  claim if (old self).uses_only(old kept)
      and (old self).is_tidy()
      and (old self).pays_except_for(old losers, update.policy) {
    @uses_only(kept) and @narrows(old self) and @pays_except_for(losers, update.policy)
  }

  kept = kept.filter(each => each != bundle)
  @revoke_everywhere(bundle, update, edit losers)
  prove if (old self).uses_only(old kept) and (old self).is_tidy() { @uses_only(kept) } by {
    nobody_has_it(old self, self, bundle, old kept, kept)
  }
}

// Revokes each grant of a bundle, and adds those owners' positions to `losers`.
fn Plan.revoke_everywhere(edit self, bundle: Size, update: Update<Item>, edit losers: Set<Size>) {
  proved require update.holders.describes(@bundles)
  claim @assignments.keys() == old @assignments.keys() and identical(@bundles, old @bundles)
  claim losers.has_all(old losers)
  claim every at in 0..@assignments.size {
    @assignments.values()[at].has_lost(bundle, (old @assignments).values()[at], @bundles)
      and (losers.has(Size(at))
        or identical(@assignments.values()[at], (old @assignments).values()[at]))
  }

  for at in 0..@assignments.size {
    invariant @assignments.keys() == old @assignments.keys() and identical(@bundles, old @bundles)
    invariant losers.has_all(old losers)
    invariant every each in 0..@assignments.size {
      (each >= at
          or @assignments.values()[each]
            .has_lost(bundle, (old @assignments).values()[each], @bundles))
        and ((each < at and losers.has(Size(each)))
          or identical(@assignments.values()[each], (old @assignments).values()[each]))
    }

    if not @assignments.value_at(at).bundles.has(bundle) { continue }
    @assignments.value_at(at).revoke(bundle, @bundles, update.holders)
    losers.add(at)
  }
}

// Revokes any other grants of the `losers` that no longer pay.
fn Plan.revoke_unpaid(edit self, losers: Set<Size>, update: Update<Item>) {
  proved require update.holders.describes(@bundles)
  spec was_ready = (old self).is_tidy() and (old self).pays_except_for(losers, update.policy)

  claim @assignments.keys() == old @assignments.keys()
  claim if was_ready { @narrows(old self) and @has_sound_grants(update.policy) }

  for at in 0..@assignments.size {
    invariant @assignments.keys() == old @assignments.keys()
    invariant if was_ready {
      @narrows(old self) and @pays_except_for(losers, update.policy) and every earlier in 0..at {
        @assignments.values()[earlier].has_only_paying_grants(@bundles, update.policy)
      }
    }

    if losers.has(at) {
      @assignments.value_at(at).revoke_unpaid(@bundles, update.holders, update.policy)
    }
  }
}

// Closes the gaps that the dropped bundles leave.
fn Plan.keep_only(edit self, kept: [Size]) {
  claim @assignments.keys() == old @assignments.keys()
  claim if (old self).uses_only(kept) { @renumbers(old self, kept) }

  for at in 0..@assignments.size {
    invariant @assignments.keys() == old @assignments.keys() and identical(@bundles, old @bundles)
    invariant if (old self).uses_only(kept) {
      every each in 0..@assignments.size {
        if each < at {
          @assignments.values()[each].renumbers((old @assignments).values()[each], kept)
        } else {
          identical(@assignments.values()[each], (old @assignments).values()[each])
        }
      }
    }

    @assignments.value_at(at).renumber(kept)
  }

  @bundles = kept.map(at => @bundles[at])
}
