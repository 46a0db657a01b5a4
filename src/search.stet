// Looks for a cheap plan, by improving a draft until no step helps.
import bitset { BitSet }
import ./baseline { Part, Parts, parts_of }
import ./bits { intersection }
import ./candidates { add_candidates, add_replacements, replace_weakest }
import ./choosing/choice { needed_picks }
import ./draft { Draft }
import ./grid { Grid, Row }
import ./pace { Pace }
import ./plan { Proposal }
import ./reshape { absorb_bundles, merge_bundles, split_bundles, trim_bundles }
import ./starts { Start, one_per_item, one_per_row }
import ./terms { Mode, Policy }

// A baseline that takes no more bundles than this doesn't slow a search of the whole table.
const few_for_a_baseline = 8

// If joining a table's two parts saves more than one part in this many, they're related, and the
// search carries on over the whole table.
const least_joint_gain = 20

// Starts from no bundles, unless the table has a baseline to search apart.
pub fn strict_draft(rows: [Row], item_count: Size, policy: Policy) -> Draft {
  parts = parts_of(rows, item_count)
    else return or_obvious(search_from([], rows, policy, :strict), item_count)

  apart = in_parts(parts, rows, policy, :strict, part => {
    or_obvious(search_from(part.start, part.rows, policy, :strict, :hurried), item_count)
      .held_bundles()
  })

  pace = Pace.with_a_baseline(policy)
  or_obvious(apart else search_from([], rows, policy, :strict, pace), item_count)
}

// If a strict search is stuck above the charge of an obvious plan, it starts again from that plan.
fn or_obvious(take draft: Draft, item_count: Size) -> Draft {
  from draft

  Draft { rows, policy, pace, .. } = draft
  if tight_start(rows, item_count, policy) is some(start) { return tight_draft(draft, start) }

  starts =
    [one_per_row(rows, policy), one_per_item(rows, item_count, policy)].filter_map(start => start)
  cheapest = starts.min_by(start => start.charge) else return draft
  if draft.charge() <= cheapest.charge { return draft }
  search_from(cheapest.bundles(rows), rows, policy, :strict, pace)
}

// Searches the baseline and the rest separately, and joins their bundles. It's none if that's
// needless, or they're too many. It's also none if grants are rationed, since an owner's picks for
// one part then depend on those for the other.
fn in_parts(
  parts: Parts,
  rows: [Row],
  policy: Policy,
  mode: Mode,
  search: fn(Part) -> List<BitSet>,
) -> Draft? {
  from rows

  if policy.rations_grants() { return none }
  var bundles = search(parts.baseline)
  if not (few_for_a_baseline < bundles.size < policy.max_bundles) { return none }
  bundles.append(search(parts.rest))
  if bundles.size > policy.max_bundles { return none }

  var draft = Draft.of(bundles, rows, policy, mode)
  apart = draft.charge()
  absorb_bundles(edit draft)
  if apart - draft.charge() > apart / least_joint_gain { return search_on(draft) }
  draft.finish()
  draft
}

// Returns a bundle for each item, if the plan has to be exact but may have no room to mend an
// exception. If a bundle for each set is allowed, or grants are free, a draft with an exception
// that costs no more than the obvious fits always has room.
fn tight_start(rows: [Row], item_count: Size, policy: Policy) -> Start? {
  if not policy.favors_exact_fit() or policy.per_grant == 0 { return none }
  if one_per_row(rows, policy) is some(start) and start.is_exact { return none }
  start = try one_per_item(rows, item_count, policy)
  if start.is_exact { start } else { none }
}

// Returns an exact fit that costs no more than a bundle for each item. Both modes use it, since a
// lenient search could neither keep an exception nor mend it. So where owners are promised their
// cheapest combinations, none may have a cheaper one with an exception.
fn tight_draft(take searched: Draft, start: Start) -> Draft {
  from searched

  Draft { rows, policy, .. } = searched
  singles = start.bundles(rows)
  exact = if searched.is_exact() and searched.charge() <= start.charge {
    searched
  } else {
    search_from(singles, rows, Policy { ..policy, per_exception: Int.max_value() }, :strict)
  }

  if exact.is_exact() and not exact.promises_best_use() { return exact }

  lenient = used_leniently(exact, policy)
  if lenient.is_exact() { return lenient }

  // With a bundle for each item and no others, no exception could tempt anyone. So that's the
  // start.
  var plain = Draft.of(singles, rows, policy, :lenient)
  plain.finish()

  var rebuilt = plain
  for slot in exact.slots().sorted_by(slot => -exact.worth(slot)) {
    var trial = rebuilt
    trial.attempt((edit changed) => { changed.add(exact.bundles[slot]) })
    if trial.is_exact() { rebuilt = trial }
  }

  rebuilt.finish()
  if rebuilt.is_exact() { rebuilt } else { plain }
}

// Lets a strict draft's owners take any cheaper combinations that lenient mode allows.
pub fn used_leniently(take strict: Draft, policy: Policy) -> Draft {
  var draft = strict.made_lenient(policy)
  draft.finish()
  draft
}

// Searches a baseline apart too, if the table has one.
pub fn lenient_draft(strict: Draft, item_count: Size) -> Draft {
  Draft { rows, policy, .. } = strict
  if tight_start(rows, item_count, policy) is not none { return strict }
  parts = parts_of(rows, item_count) else return search_leniently(strict)

  apart = in_parts(parts, rows, policy, :lenient, part => {
    bundles = strict.bundles.map(bundle => intersection(bundle, part.items))
    var share = Draft.of(bundles, part.rows, policy, :strict, :hurried)
    share.remove_unpaid()
    search_leniently(share).held_bundles()
  })

  if apart is some(draft) and draft.charge() <= strict.charge() {
    draft
  } else {
    search_leniently(strict)
  }
}

// Starts from no bundles too. Lenient mode allows every strict plan, so if that doesn't catch up
// with the strict draft, it starts again from there.
fn search_leniently(strict: Draft) -> Draft {
  Draft { rows, policy, pace, .. } = strict
  var draft = Draft.new(rows, policy, :lenient, pace), rounds = 0
  var earlier_charge = draft.charge()
  while improve(edit draft) {
    rounds += 1
    if rounds % pace.stretch() != 0 { continue }
    if pace.is_too_far_behind(earlier_charge, draft.charge(), strict.charge()) { break }
    earlier_charge = draft.charge()
  }

  if draft.charge() > strict.charge() {
    if policy.rations_grants() { return search_on(strict.made_lenient(policy)) }
    return search_from(strict.bundles, rows, policy, :lenient, pace)
  }

  draft.finish()
  draft
}

fn search_from(
  bundles: [BitSet],
  rows: [Row],
  policy: Policy,
  mode: Mode,
  pace: Pace = :patient,
) -> Draft {
  from rows

  search_on(Draft.of(bundles, rows, policy, mode, pace))
}

fn search_on(take draft: Draft) -> Draft {
  while improve(edit draft) {}
  draft.finish()
  draft
}

// Runs one round of the search, and returns whether it's worth running another. A later step waits
// until the earlier ones have nothing left to do. Splitting too soon breaks real packs into
// fragments, to mend exceptions that a new bundle would have mended better.
fn improve(edit draft: Draft) -> Bool {
  before = draft.rank()
  add_candidates(edit draft)
  trim_bundles(edit draft)
  if draft.has_gained(before) { return true }

  add_replacements(edit draft)
  if draft.has_gained(before) { return true }

  absorb_bundles(edit draft)
  merge_bundles(edit draft)
  if draft.has_gained(before) { return true }

  split_bundles(edit draft)
  if draft.has_gained(before) { return true }

  replace_weakest(edit draft)
  draft.has_gained(before)
}

// Lists the bundles that save the most first.
pub fn proposal_of<Item: Key + Copy>(draft: Draft, grid: Grid<Item>) -> Proposal<Item> {
  slots = draft.slots().sorted_by(slot => -draft.worth(slot))
  var positions = Map<Size, Size>()
  for position, slot in slots { positions[slot] = position }

  row_picks = List.filled_by(grid.rows.size, row => {
    needed = needed_picks(grid.rows[row].items, draft.bundles, draft.choices[row].picks)
    needed.map(slot => positions[slot])
  })

  Proposal {
    bundles: slots.map(slot => grid.items_in(draft.bundles[slot])),
    picks: grid.owner_rows.map(row => row_picks[row]),
  }
}
