part of assignment

import ./sums { same_count }

// A bundle's counted saving is what the owner would really lose with it.
pub proof fn saving_is_what_is_lost<Item: Key + Copy>(
  assignment: Assignment<Item>,
  bundle: Int,
  items: Set<Item>,
  bundles: [Set<Item>],
) {
  require 0 <= bundle < bundles.size
  require assignment.reproduces(items, bundles), assignment.has_no_idle_exception(bundles)
  claim assignment.exceptions_without(bundle, items, bundles)
    == assignment.added.size + assignment.withheld.size + assignment.saving_from(bundle, bundles)

  added = assignment.added
  withheld = assignment.withheld
  is_given = any at in assignment.bundles { at == bundle }

  // What the other bundles lack was either added already, or came from this one alone.
  same_count(items, item => added.has(item), added, _ => true)
  same_count(
    items,
    item => not assignment.others_supply(item, bundle, bundles) and not added.has(item),
    bundles[bundle],
    item => is_given and assignment.saving_on(item, bundle, bundles) == 1,
  )
  prove items.keys().count(item => not assignment.others_supply(item, bundle, bundles))
    == items.keys().count(item => added.has(item)) + items.keys()
      .count(item => not assignment.others_supply(item, bundle, bundles) and not added.has(item))

  // What's no longer withheld came from this one alone too.
  same_count(
    withheld,
    item => not assignment.others_supply(item, bundle, bundles),
    bundles[bundle],
    item => is_given and assignment.saving_on(item, bundle, bundles) == -1,
  )
  prove assignment.saving_from(bundle, bundles)
    == bundles[bundle].keys()
        .count(item => is_given and assignment.saving_on(item, bundle, bundles) == 1)
      - bundles[bundle].keys()
        .count(item => is_given and assignment.saving_on(item, bundle, bundles) == -1)
}

// An owner who is given their other bundles again has the exceptions that `exceptions_without`
// defines.
pub proof fn others_are_kept<Item: Key + Copy>(
  before: Assignment<Item>,
  bundle: Size,
  picks: [Size],
  after: Assignment<Item>,
  items: Set<Item>,
  bundles: [Set<Item>],
  remaining: [Set<Item>],
  mode: Mode,
) {
  require bundle < bundles.size, identical(remaining, bundles.without(bundle))
  require before.reproduces(items, bundles), before.has_no_idle_exception(bundles)
  require mode is :lenient or before.stays_within(items, bundles)
  require before.leaves(picks, bundle), after.follows(picks, items, remaining, mode)
  require after.reproduces(items, remaining), after.has_no_idle_exception(remaining)
  claim after.added.size + after.withheld.size == before.exceptions_without(bundle, items, bundles)

  same_count(after.added, _ => true, items, item => not before.others_supply(item, bundle, bundles))
  same_count(
    after.withheld,
    _ => true,
    before.withheld,
    item => before.others_supply(item, bundle, bundles),
  )
}

pub proof fn exact_picks_need_no_exceptions<Item: Key + Copy>(
  assignment: Assignment<Item>,
  picks: [Size],
  items: Set<Item>,
  bundles: [Set<Item>],
  mode: Mode,
) {
  require assignment.reproduces(items, bundles), assignment.has_no_idle_exception(bundles)
  require assignment.follows(picks, items, bundles, mode)
  require every item: Item { supplies(bundles, picks, item) == items.has(item) }
  claim assignment.added.size == 0 and assignment.withheld.size == 0
}

// How many of the items would be missing if only the first `count` of the bundles existed.
pub spec fn Assignment.missing_with_first(
  self,
  count: Int,
  items: Set<Item>,
  bundles: [Set<Item>],
) -> Int {
  items.keys().count(item => not @first_supply(count, item, bundles))
}

spec fn Assignment.first_supply(self, count: Int, item: Item, bundles: [Set<Item>]) -> Bool {
  any at in @bundles { at < count and at < bundles.size and bundles[at].has(item) }
}

// With no bundles everything is missing, and with all of them just the exceptions are.
pub proof fn missing_at_the_ends<Item: Key + Copy>(
  assignment: Assignment<Item>,
  items: Set<Item>,
  bundles: [Set<Item>],
) {
  require assignment.reproduces(items, bundles), assignment.has_no_idle_exception(bundles)
  require assignment.stays_within(items, bundles)
  claim assignment.missing_with_first(0, items, bundles) == items.size
  claim assignment.missing_with_first(bundles.size, items, bundles)
    == assignment.added.size + assignment.withheld.size

  if assignment.withheld.size > 0 { prove assignment.withheld.has(assignment.withheld.keys()[0]) }
  same_count(
    assignment.added,
    _ => true,
    items,
    item => not assignment.first_supply(bundles.size, item, bundles),
  )
}

// A bundle saves at least as much beside the earlier bundles as it does beside all the others.
pub proof fn saves_more_beside_fewer<Item: Key + Copy>(
  assignment: Assignment<Item>,
  bundle: Int,
  items: Set<Item>,
  bundles: [Set<Item>],
) {
  require 0 <= bundle < bundles.size
  require assignment.reproduces(items, bundles), assignment.has_no_idle_exception(bundles)
  claim assignment.missing_with_first(bundle + 1, items, bundles)
      + assignment.saving_from(bundle, bundles)
    <= assignment.missing_with_first(bundle, items, bundles)

  saving_is_what_is_lost(assignment, bundle, items, bundles)
  same_count(
    assignment.added,
    _ => true,
    items,
    item => not supplies(bundles, assignment.bundles, item),
  )
  prove items.keys().count(item => not assignment.first_supply(bundle + 1, item, bundles))
      + items.keys().count(item => not assignment.others_supply(item, bundle, bundles))
    <= items.keys().count(item => not assignment.first_supply(bundle, item, bundles))
      + items.keys().count(item => not supplies(bundles, assignment.bundles, item))
}

// An owner who loses one grant has just the extra exceptions that it saved.
pub proof fn only_one_is_lost<Item: Key + Copy>(
  before: Assignment<Item>,
  bundle: Size,
  after: Assignment<Item>,
  items: Set<Item>,
  bundles: [Set<Item>],
  mode: Mode,
) {
  require bundle < bundles.size, before.is_sound(items, bundles, mode)
  require after.narrows(before, bundles), not after.bundles.has(bundle)
  require every at in before.bundles { at == bundle or after.bundles.has(at) }
  claim after.is_sound(items, bundles, mode)
  claim after.added.size + after.withheld.size
    == before.added.size + before.withheld.size + before.saving_from(bundle, bundles)

  // The bundles that are left supply just what the others did.
  prove every item: Item {
    supplies(bundles, after.bundles, item) == before.others_supply(item, bundle, bundles)
  }

  same_count(after.added, _ => true, items, item => not before.others_supply(item, bundle, bundles))
  same_count(
    after.withheld,
    _ => true,
    before.withheld,
    item => before.others_supply(item, bundle, bundles),
  )
  saving_is_what_is_lost(before, bundle, items, bundles)
}

pub proof fn granted_at_most_once<Item: Key + Copy>(assignment: Assignment<Item>, bundle: Size) {
  require assignment.is_in_order()
  claim assignment.grants_of(bundle) == if assignment.bundles.has(bundle) { 1 } else { 0 }
}

// How many grants the owner would have if only the first `count` of the bundles existed.
pub spec fn Assignment.grants_among_first(self, count: Int) -> Int {
  @bundles.count(at => at < count)
}
