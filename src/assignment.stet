// What one owner gets.
import ./holders { Holders }
import ./terms { Mode, Policy }

part proofs/assignment, proofs/revoking

pub data Assignment<Item: Key + Copy> {
  // The positions of the owner's bundles in the plan's list, in ascending order.
  bundles: List<Size>,
  // The items that the owner had, and that none of those bundles holds.
  added: Set<Item>,
  // The items that those bundles hold, and that the owner didn't have.
  withheld: Set<Item>,
}

// Gives an owner each of the picked bundles that the mode allows, and works out the exceptions
// that turn those into exactly `items`. The picks may come in any order, and may repeat.
pub fn assign<Item: Key + Copy>(
  items: Set<Item>,
  bundles: [Set<Item>],
  picks: [Size],
  mode: Mode,
) -> Assignment<Item> {
  claim result.reproduces(items, bundles)
  claim result.has_no_idle_exception(bundles)
  claim if mode is :strict { result.stays_within(items, bundles) }
  claim result.is_in_order()
  claim result.follows(picks, items, bundles, mode)
  claim result.bundles.size <= picks.size and result.picks_from(picks)

  var given = List<Size>(), supplied = Set<Item>()
  ascending = picks.sorted()
  for at, pick in ascending {
    invariant every item: Item { supplied.has(item) == supplies(bundles, given, item) }
    invariant every earlier in given { at > 0 and earlier <= ascending[at - 1] }

    invariant every earlier in ascending[..at] {
      given.has(earlier)
        or (mode is :strict and earlier < bundles.size and not items.has_all(bundles[earlier]))
    }

    invariant every earlier in given { picks.has(earlier) }

    if given.last() == pick { continue }
    if mode is :strict and not items.has_all(bundles[pick]) { continue }
    supplied.add_all(bundles[pick])
    given.push(pick)
  }

  Assignment {
    bundles: given,
    added: items.difference(supplied),
    withheld: supplied.difference(items),
  }
}

pub fn Assignment.exception_count(self) -> Size { @added.size + @withheld.size }

// Returns how many more exceptions this owner would need without one of the plan's bundles.
internal fn Assignment.exceptions_saved_by(
  self,
  bundle: Size,
  bundles: [Set<Item>],
  holders: Holders<Item> = Holders.empty(),
) -> Int {
  proved require holders.describes(bundles)
  claim if holders.is_empty() or @is_in_order() { result == @saving_from(bundle, bundles) }

  if not @bundles.has(bundle) { return 0 }

  var saved = 0
  for item in bundles[bundle] {
    if holders.others_hold(item, @bundles, bundle, bundles) { continue }
    saved += if @withheld.has(item) { -1 } else { 1 }
  }

  saved
}

// Returns the positions that the owner's other bundles will have, once this one is removed.
pub fn Assignment.picks_without(self, bundle: Size) -> List<Size> {
  claim @leaves(result, bundle)
  claim result.size == @bundles.size - @grants_of(bundle)

  @bundles.filter(at => at != bundle).map(at => if at < bundle { at } else { at - 1 })
}

// Returns whether the owner ends up with exactly these items.
internal fn Assignment.has_just(self, items: Set<Item>, bundles: [Set<Item>]) -> Bool {
  claim result == every item: Item { @gives(item, bundles) == items.has(item) }

  var had = copy @added
  for at, bundle in @bundles {
    invariant every item: Item {
      had.has(item) == (@added.has(item) or supplies(bundles, @bundles[..at], item))
    }

    had.add_all(bundles[bundle])
  }

  had.remove_all(@withheld)
  had.has_all(items) and items.has_all(had)
}

// Takes one of the owner's bundles away, and makes up for it with exceptions.
internal fn Assignment.revoke(
  edit self,
  bundle: Size,
  bundles: [Set<Item>],
  holders: Holders<Item>,
) {
  from bundles
  proved require @bundles.has(bundle) and holders.describes(bundles)
  claim not @bundles.has(bundle) and @bundles.size < old @bundles.size
  claim every at in old @bundles { at == bundle or @bundles.has(at) }
  claim if (old self).is_tidy(bundles) { @narrows(old self, bundles) }

  spec before = self
  @bundles = @bundles.filter(at => at != bundle)
  lost = @lacking(bundle, bundles, holders)
  @added.add_all(lost.difference(@withheld))
  @withheld.remove_all(lost)
  prove if before.is_tidy(bundles) { @narrows(before, bundles) } by {
    exceptions_make_up_for_it(before, self, bundle, lost, bundles)
  }
}

// Returns those of a bundle's items that none of the owner's bundles holds.
fn Assignment.lacking(
  self,
  bundle: Size,
  bundles: [Set<Item>],
  holders: Holders<Item>,
) -> Set<Item> {
  from bundles
  proved require not @bundles.has(bundle) and holders.describes(bundles)
  claim if @is_in_order() {
    every item: Item {
      result.has(item) == (bundles[bundle].has(item) and not supplies(bundles, @bundles, item))
    }
  }

  // With `filter`, the prover can't show that two searches give the same plan.
  var lacking = Set<Item>()
  for item in bundles[bundle] {
    if not holders.others_hold(item, @bundles, bundle, bundles) { lacking.add(item) }
  }

  lacking
}

// Grants go one at a time, since losing one changes what the others save.
internal fn Assignment.revoke_unpaid(
  edit self,
  bundles: [Set<Item>],
  holders: Holders<Item>,
  policy: Policy,
) {
  from bundles
  proved require holders.describes(bundles)
  claim if (old self).is_tidy(bundles) {
    @narrows(old self, bundles) and @has_only_paying_grants(bundles, policy)
  }

  loop {
    decreases @bundles.size

    first = @bundles.find_where(at => not @gains_by(at, bundles, holders, policy)) else return
    later = copy @bundles[first + 1..]
    @revoke(@bundles[first], bundles, holders)

    // Starting again after each one would be too slow for thousands.
    for at in later {
      if @bundles.has(at) and not @gains_by(at, bundles, holders, policy) {
        @revoke(at, bundles, holders)
      }
    }
  }
}

fn Assignment.gains_by(
  self,
  bundle: Size,
  bundles: [Set<Item>],
  holders: Holders<Item>,
  policy: Policy,
) -> Bool {
  proved require holders.describes(bundles)

  policy.is_worth_a_grant(@exceptions_saved_by(bundle, bundles, holders))
}

// Moves the owner's bundles to their positions in `kept`, which lists those that stay in the plan.
internal fn Assignment.renumber(edit self, kept: [Size]) {
  claim if is_ascending(kept) and (old self).picks_from(kept) { @renumbers(old self, kept) }

  @bundles = @bundles.map(bundle => Size(kept.partition_point(at => at < bundle)))
}

// The package's claims are written in terms of these definitions.

pub spec fn supplies<Item: Key + Copy>(bundles: [Set<Item>], given: [Size], item: Item) -> Bool {
  any at in given { at < bundles.size and bundles[at].has(item) }
}

internal spec fn Assignment.is_sound(
  self,
  items: Set<Item>,
  bundles: [Set<Item>],
  mode: Mode,
) -> Bool {
  @reproduces(items, bundles)
    and @has_no_idle_exception(bundles)
    and (mode is :lenient or @stays_within(items, bundles))
    and @is_in_order()
}

// The owner's bundles exist, and with the exceptions they come to exactly `items`.
pub spec fn Assignment.reproduces(self, items: Set<Item>, bundles: [Set<Item>]) -> Bool {
  (every at in @bundles { at < bundles.size }) and every item: Item {
    items.has(item)
      == ((supplies(bundles, @bundles, item) or @added.has(item)) and not @withheld.has(item))
  }
}

// The owner ends up with this item.
pub spec fn Assignment.gives(self, item: Item, bundles: [Set<Item>]) -> Bool {
  (supplies(bundles, @bundles, item) or @added.has(item)) and not @withheld.has(item)
}

// The owner's bundles exist and are in order, and each exception changes something.
pub spec fn Assignment.is_tidy(self, bundles: [Set<Item>]) -> Bool {
  (every at in @bundles { at < bundles.size })
    and @is_in_order()
    and @has_no_idle_exception(bundles)
}

pub spec fn Assignment.has_only_paying_grants(self, bundles: [Set<Item>], policy: Policy) -> Bool {
  every bundle in @bundles {
    policy.per_exception * @saving_from(bundle, bundles) > policy.per_grant
  }
}

internal spec fn Assignment.grants_of(self, bundle: Int) -> Int {
  @bundles.count(at => at == bundle)
}

// If the owner gets this bundle, that grant costs less than the exceptions that it saves.
internal spec fn Assignment.pays_for(
  self,
  bundle: Int,
  bundles: [Set<Item>],
  policy: Policy,
) -> Bool {
  if (any at in @bundles { at == bundle }) {
    policy.per_exception * @saving_from(bundle, bundles) > policy.per_grant
  }
}

// The owner's bundles are listed in ascending order, so none is listed twice.
pub spec fn Assignment.is_in_order(self) -> Bool { is_ascending(@bundles) }

pub spec fn is_ascending(positions: [Size]) -> Bool {
  every later in 0..positions.size {
    every earlier in 0..later { positions[earlier] < positions[later] }
  }
}

// If the mode allows all the picks, the owner is supplied with just what they hold.
pub spec fn Assignment.follows(
  self,
  picks: [Size],
  items: Set<Item>,
  bundles: [Set<Item>],
  mode: Mode,
) -> Bool {
  if mode is :lenient or every item: Item {
    if supplies(bundles, picks, item) { items.has(item) }
  } {
    every item: Item {
      supplies(bundles, @bundles, item) == supplies(bundles, picks, item)
    }
  }
}

// The picks are the owner's other bundles. Those after the one that's removed have moved down.
pub spec fn Assignment.leaves(self, picks: [Size], removed: Int) -> Bool {
  (every pick in picks {
    any at in @bundles {
      at == if pick < removed { pick } else { pick + 1 }
    }
  })
    and every at in @bundles {
      at == removed or any pick in picks {
        pick == if at < removed { at } else { at - 1 }
      }
    }
}

// Nothing is added that a bundle supplies anyway, and nothing is withheld that none supplies.
pub spec fn Assignment.has_no_idle_exception(self, bundles: [Set<Item>]) -> Bool {
  (every item in @added { not supplies(bundles, @bundles, item) })
    and every item in @withheld { supplies(bundles, @bundles, item) }
}

// None of the owner's bundles holds anything but `items`.
pub spec fn Assignment.stays_within(self, items: Set<Item>, bundles: [Set<Item>]) -> Bool {
  every item: Item {
    if supplies(bundles, @bundles, item) { items.has(item) }
  }
}

// How many exceptions an owner of `items` would need if they lost this bundle and kept their
// others: one for each item that those lack, and one for each withheld item that they still hold.
pub spec fn Assignment.exceptions_without(
  self,
  bundle: Int,
  items: Set<Item>,
  bundles: [Set<Item>],
) -> Int {
  items.keys().count(item => not @others_supply(item, bundle, bundles))
    + @withheld.keys().count(item => @others_supply(item, bundle, bundles))
}

spec fn Assignment.others_supply(self, item: Item, bundle: Int, bundles: [Set<Item>]) -> Bool {
  any at in @bundles { at != bundle and at < bundles.size and bundles[at].has(item) }
}

// Without a bundle, each item that only it supplied either has to be added, or no longer has to be
// withheld.
pub spec fn Assignment.saving_from(self, bundle: Int, bundles: [Set<Item>]) -> Int {
  if not (0 <= bundle < bundles.size and any at in @bundles { at == bundle }) { return 0 }
  bundles[bundle].keys().sum(item => @saving_on(item, bundle, bundles))
}

spec fn Assignment.saving_on(self, item: Item, bundle: Int, bundles: [Set<Item>]) -> Int {
  if @others_supply(item, bundle, bundles) { return 0 }
  if @withheld.has(item) { -1 } else { 1 }
}
