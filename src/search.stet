// Looks for a cheap plan, by improving a draft until no step helps.
import bitset { BitSet }
import ./candidates { add_candidates, add_replacements, replace_weakest }
import ./choice { needed_picks }
import ./draft { Draft }
import ./grid { Grid, Row }
import ./plan { Proposal }
import ./reshape { absorb_bundles, merge_bundles, split_bundles, trim_bundles }
import ./starts { Start, one_per_item, one_per_row }
import ./terms { Mode, Policy }

// On a table with no pattern, a lenient search creeps along for minutes, well above the strict
// charge. So after each stretch of this many rounds, it's given up if it still costs over twice as
// much, or another stretch at the same pace wouldn't catch up.
const rounds_to_catch_up = 8

// Starts from no bundles. If that gets stuck above the charge of an obvious plan, it starts again
// from that plan.
pub fn strict_draft(rows: [Row], item_count: Size, policy: Policy) -> Draft {
  draft = search_from([], rows, policy, :strict)
  if tight_start(rows, item_count, policy) is some(start) { return tight_draft(draft, start) }

  starts =
    [one_per_row(rows, policy), one_per_item(rows, item_count, policy)].filter_map(start => start)
  cheapest = starts.min_by(start => start.charge) else return draft
  if draft.charge() <= cheapest.charge { return draft }
  search_from(cheapest.bundles(rows), rows, policy, :strict)
}

// Returns a bundle for each item, if the plan has to be exact but may have no room to mend an
// exception. If a bundle for each set is allowed, or grants are free, a draft with an exception
// that costs no more than the obvious fits always has room.
fn tight_start(rows: [Row], item_count: Size, policy: Policy) -> Start? {
  if not policy.favors_exact_fit() or policy.per_grant == 0 { return none }
  if one_per_row(rows, policy) is some(start) and start.is_exact { return none }
  start = try one_per_item(rows, item_count, policy)
  if start.is_exact { start } else { none }
}

// Returns an exact fit that costs no more than a bundle for each item. Both modes use it, since a
// lenient search could neither keep an exception nor mend it. So where owners are promised their
// cheapest combinations, none may have a cheaper one with an exception.
fn tight_draft(take searched: Draft, start: Start) -> Draft {
  from searched

  Draft { rows, policy, .. } = searched
  singles = start.bundles(rows)
  exact = if searched.is_exact() and searched.charge() <= start.charge {
    searched
  } else {
    search_from(singles, rows, Policy { ..policy, per_exception: Int.max_value() }, :strict)
  }

  if exact.is_exact() and not exact.promises_best_use() { return exact }

  lenient = used_leniently(exact, policy)
  if lenient.is_exact() { return lenient }

  // With a bundle for each item and no others, no exception could tempt anyone. So that's the
  // start.
  var plain = Draft.new(rows, policy, :lenient)
  for bundle in singles { plain.add(bundle) }
  plain.finish()

  var rebuilt = plain
  for slot in exact.slots().sorted_by(slot => -exact.worth(slot)) {
    var trial = rebuilt
    trial.attempt((edit changed) => { changed.add(exact.bundles[slot]) })
    if trial.is_exact() { rebuilt = trial }
  }

  rebuilt.finish()
  if rebuilt.is_exact() { rebuilt } else { plain }
}

// Lets a strict draft's owners take any cheaper combinations that lenient mode allows.
pub fn used_leniently(take strict: Draft, policy: Policy) -> Draft {
  var draft = strict.made_lenient(policy)
  draft.finish()
  draft
}

// Starts from no bundles too. Lenient mode allows every strict plan, so if that doesn't catch up
// with the strict draft, it starts again from there.
pub fn lenient_draft(strict: Draft, item_count: Size) -> Draft {
  if tight_start(strict.rows, item_count, strict.policy) is not none { return strict }

  var draft = Draft.new(strict.rows, strict.policy, :lenient), rounds = 0
  var earlier_charge = draft.charge()
  while improve(edit draft) {
    rounds += 1
    if rounds % rounds_to_catch_up != 0 { continue }

    behind = draft.charge() - strict.charge()
    if behind > min(strict.charge(), earlier_charge - draft.charge()) { break }
    earlier_charge = draft.charge()
  }

  if draft.charge() > strict.charge() {
    if strict.policy.rations_grants() { return search_on(strict.made_lenient(strict.policy)) }
    return search_from(strict.bundles, strict.rows, strict.policy, :lenient)
  }

  draft.finish()
  draft
}

fn search_from(bundles: [BitSet], rows: [Row], policy: Policy, mode: Mode) -> Draft {
  from rows

  var draft = Draft.new(rows, policy, mode)
  for bundle in bundles { draft.add(bundle) }
  search_on(draft)
}

fn search_on(take draft: Draft) -> Draft {
  while improve(edit draft) {}
  draft.finish()
  draft
}

// Runs one round of the search, and returns whether it's worth running another. A later step waits
// until the earlier ones have nothing left to do. Splitting too soon breaks real packs into
// fragments, to mend exceptions that a new bundle would have mended better.
fn improve(edit draft: Draft) -> Bool {
  before = draft.rank()
  add_candidates(edit draft)
  trim_bundles(edit draft)
  if draft.has_gained(before) { return true }

  add_replacements(edit draft)
  if draft.has_gained(before) { return true }

  absorb_bundles(edit draft)
  merge_bundles(edit draft)
  if draft.has_gained(before) { return true }

  split_bundles(edit draft)
  if draft.has_gained(before) { return true }

  replace_weakest(edit draft)
  draft.has_gained(before)
}

// Lists the bundles that save the most first.
pub fn proposal_of<Item: Key + Copy>(draft: Draft, grid: Grid<Item>) -> Proposal<Item> {
  slots = draft.slots().sorted_by(slot => -draft.worth(slot))
  var positions = Map<Size, Size>()
  for position, slot in slots { positions[slot] = position }

  row_picks = List.filled_by(grid.rows.size, row => {
    needed = needed_picks(grid.rows[row].items, draft.bundles, draft.choices[row].picks)
    needed.map(slot => positions[slot])
  })

  Proposal {
    bundles: slots.map(slot => grid.items_in(draft.bundles[slot])),
    picks: grid.owner_rows.map(row => row_picks[row]),
  }
}
