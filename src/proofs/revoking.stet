// What stays true of an owner who loses grants, or whose bundles move to other positions.
part of assignment

pub spec fn Assignment.picks_from(self, positions: [Size]) -> Bool {
  every bundle in @bundles {
    any position in positions { position == bundle }
  }
}

// The owner has the same items as before, from some of the same bundles.
pub spec fn Assignment.narrows(self, before: Assignment<Item>, bundles: [Set<Item>]) -> Bool {
  @is_tidy(bundles)
    and @picks_from(before.bundles)
    and @bundles.size <= before.bundles.size
    and (every item in @withheld { before.withheld.has(item) })
    and every item: Item { @gives(item, bundles) == before.gives(item, bundles) }
}

// The owner has the same bundles as before, but by their positions in `kept`.
pub spec fn Assignment.renumbers(self, before: Assignment<Item>, kept: [Size]) -> Bool {
  identical(@added, before.added)
    and identical(@withheld, before.withheld)
    and @bundles.size == before.bundles.size
    and every at in 0..@bundles.size {
      @bundles[at] < kept.size and kept[@bundles[at]] == before.bundles[at]
    }
}

// `remaining` has just the bundles at the positions in `kept`, in their old order.
pub spec fn is_cut<Item: Key + Copy>(
  remaining: [Set<Item>],
  bundles: [Set<Item>],
  kept: [Size],
) -> Bool {
  is_ascending(kept) and remaining.size == kept.size and every at in 0..kept.size {
    kept[at] < bundles.size and identical(remaining[at], bundles[kept[at]])
  }
}

pub proof fn renumbering_is_harmless<Item: Key + Copy>(
  before: Assignment<Item>,
  after: Assignment<Item>,
  bundles: [Set<Item>],
  remaining: [Set<Item>],
  kept: [Size],
) {
  require before.is_tidy(bundles), after.renumbers(before, kept), is_cut(remaining, bundles, kept)
  claim after.is_tidy(remaining)
  claim every item: Item { after.gives(item, remaining) == before.gives(item, bundles) }
  claim every at in 0..kept.size {
    after.saving_from(at, remaining) == before.saving_from(kept[at], bundles)
      and after.grants_of(at) == before.grants_of(kept[at])
  }

  prove every at in 0..kept.size {
    after.saving_from(at, remaining) == before.saving_from(kept[at], bundles)
      and after.grants_of(at) == before.grants_of(kept[at])
  } by {
    // The owner had the bundle once or not at all, and still does.
    granted_at_most_once(before, kept[at])

    sum_same(
      remaining[at].keys(),
      item => after.saving_on(item, at, remaining),
      item => before.saving_on(item, kept[at], bundles),
    )
  }
}

// The owner no longer has this bundle, and is otherwise as they were.
pub spec fn Assignment.has_lost(
  self,
  bundle: Int,
  before: Assignment<Item>,
  bundles: [Set<Item>],
) -> Bool {
  (every at in @bundles { at != bundle })
    and if before.is_tidy(bundles) { @narrows(before, bundles) }
}

// What a bundle saves this owner, less what its grant costs.
pub spec fn Assignment.worth_of(self, bundle: Int, bundles: [Set<Item>], policy: Policy) -> Int {
  policy.per_exception * @saving_from(bundle, bundles) - policy.per_grant * @grants_of(bundle)
}

pub proof fn worth_of_a_grant<Item: Key + Copy>(
  assignment: Assignment<Item>,
  bundle: Size,
  bundles: [Set<Item>],
  policy: Policy,
) {
  claim if assignment.is_in_order() and assignment.has_only_paying_grants(bundles, policy) {
    worth = assignment.worth_of(bundle, bundles, policy)
    if assignment.bundles.has(bundle) {
      0 < worth == policy.per_exception * assignment.saving_from(bundle, bundles) - policy.per_grant
    } else {
      worth == 0
    }
  }
}

// What only the revoked bundle supplied is now added, or no longer withheld.
proof fn exceptions_make_up_for_it<Item: Key + Copy>(
  before: Assignment<Item>,
  after: Assignment<Item>,
  bundle: Size,
  lost: Set<Item>,
  bundles: [Set<Item>],
) {
  require before.is_tidy(bundles), before.bundles.has(bundle)
  require after.bundles == before.bundles.filter(at => at != bundle)
  require every item: Item {
    lost.has(item) == (bundles[bundle].has(item) and not supplies(bundles, after.bundles, item))
  }

  require every item: Item {
    after.added.has(item)
        == (before.added.has(item) or (lost.has(item) and not before.withheld.has(item)))
      and after.withheld.has(item) == (before.withheld.has(item) and not lost.has(item))
  }

  claim after.narrows(before, bundles)

  prove every item: Item {
    supplies(bundles, before.bundles, item)
      == (supplies(bundles, after.bundles, item) or lost.has(item))
  }
}
