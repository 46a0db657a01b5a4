// Looks for a cheap plan, by improving a draft until no step helps.
import bitset { BitSet }
import ./candidates { add_candidates }
import ./choice { needed_picks }
import ./draft { Draft }
import ./grid { Grid, Row }
import ./plan { Proposal }
import ./reshape { absorb_bundles, merge_bundles, split_bundles, trim_bundles }
import ./terms { Mode, Policy }

// On a table with no pattern, a lenient search creeps along for minutes, well above the strict
// charge. So after each stretch of this many rounds, it's given up if it still costs over twice as
// much, or another stretch at the same pace wouldn't catch up.
const rounds_to_catch_up = 8

// Starts from no bundles. If that gets stuck above the charge of an obvious plan, it starts again
// from that plan.
pub fn strict_draft(rows: [Row], item_count: Size, policy: Policy) -> Draft {
  draft = search_from([], rows, policy, :strict)

  one_per_row = rows.map(row => row.items).filter(items => not items.is_empty())
  if draft.charge() <= policy.total(min(one_per_row.size, item_count), 0, 0) { return draft }
  if one_per_row.size <= item_count { return search_from(one_per_row, rows, policy, :strict) }

  // A BitSet is as long as its last item, so these are only made when the items are few.
  one_per_item = List.filled_by(item_count, item => BitSet.of([item]))
  search_from(one_per_item, rows, policy, :strict)
}

// Starts from no bundles too. Lenient mode allows every strict plan, so if that doesn't catch up
// with the strict draft, it starts again from there.
pub fn lenient_draft(strict: Draft) -> Draft {
  var draft = Draft.new(strict.rows, strict.policy, :lenient), rounds = 0
  var earlier_charge = draft.charge()
  while improve(edit draft) {
    rounds += 1
    if rounds % rounds_to_catch_up != 0 { continue }

    behind = draft.charge() - strict.charge()
    if behind > min(strict.charge(), earlier_charge - draft.charge()) { break }
    earlier_charge = draft.charge()
  }

  if draft.charge() > strict.charge() {
    return search_from(strict.bundles, strict.rows, strict.policy, :lenient)
  }

  draft.finish()
  draft
}

fn search_from(bundles: [BitSet], rows: [Row], policy: Policy, mode: Mode) -> Draft {
  from rows

  var draft = Draft.new(rows, policy, mode)
  for bundle in bundles { draft.add(bundle) }
  while improve(edit draft) {}
  draft.finish()
  draft
}

// Runs one round of the search, and returns whether it lowered the draft's rank. A later step waits
// until the earlier ones have nothing left to do. Splitting too soon breaks real packs into
// fragments, to mend exceptions that a new bundle would have mended better.
fn improve(edit draft: Draft) -> Bool {
  before = draft.rank()
  add_candidates(edit draft)
  trim_bundles(edit draft)
  if draft.rank() < before { return true }

  absorb_bundles(edit draft)
  merge_bundles(edit draft)
  if draft.rank() < before { return true }

  split_bundles(edit draft)
  draft.rank() < before
}

// Lists the bundles that save the most first.
pub fn proposal_of<Item: Key + Copy>(draft: Draft, grid: Grid<Item>) -> Proposal<Item> {
  slots = draft.slots().sorted_by(slot => -draft.savings[slot])
  var positions = Map<Size, Size>()
  for position, slot in slots { positions[slot] = position }

  row_picks = List.filled_by(grid.rows.size, row => {
    needed = needed_picks(grid.rows[row].items, draft.bundles, draft.choices[row].picks)
    needed.map(slot => positions[slot])
  })

  Proposal {
    bundles: slots.map(slot => grid.items_in(draft.bundles[slot])),
    picks: grid.owner_rows.map(row => row_picks[row]),
  }
}
