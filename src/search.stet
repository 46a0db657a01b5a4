// Looks for a cheap plan, by improving a draft until no step helps.
import bitset { BitSet }
import ./candidates { add_candidates }
import ./choice { needed_picks }
import ./draft { Draft }
import ./grid { Grid, Row, grid_of }
import ./plan { Proposal }
import ./reshape { absorb_bundles, merge_bundles, split_bundles, trim_bundles }
import ./terms { Charges, Mode }

pub fn propose<Owner: Key, Item: Key + Copy + Owned>(
  owners: Map<Owner, Set<Item>>,
  charges: Charges,
  mode: Mode,
) -> Proposal<Item> {
  grid = grid_of(owners)
  strict = best_draft(grid.rows, grid.items.size, charges, :strict)
  if mode is :strict { return proposal_of(strict, grid) }

  // Lenient mode allows every strict plan, so it should never cost more.
  lenient = best_draft(grid.rows, grid.items.size, charges, :lenient)
  if lenient.charge() <= strict.charge() { return proposal_of(lenient, grid) }
  proposal_of(search_from(strict.bundles, grid.rows, charges, :lenient), grid)
}

// Starts from no bundles. That can get stuck above the charge of a plan that's already known, and
// then it starts again from that plan.
fn best_draft(rows: [Row], item_count: Size, charges: Charges, mode: Mode) -> Draft {
  var best = search_from([], rows, charges, mode)

  one_per_row = rows.map(row => row.items).filter(items => not items.is_empty())
  one_per_item = List.filled_by(item_count, item => BitSet.of([item]))
  exact_fit = if one_per_row.size <= one_per_item.size { one_per_row } else { one_per_item }
  if charges.total(exact_fit.size, 0) < best.charge() {
    best = search_from(exact_fit, rows, charges, mode)
  }

  best
}

fn search_from(bundles: [BitSet], rows: [Row], charges: Charges, mode: Mode) -> Draft {
  from rows

  var draft = Draft.new(rows, charges, mode)
  for bundle in bundles { draft.add(bundle) }
  improve(edit draft)
  draft.finish()
  draft
}

// A later step waits until the earlier ones have nothing left to do. Splitting too soon breaks real
// packs into fragments, to mend exceptions that a new bundle would have mended better.
fn improve(edit draft: Draft) {
  loop {
    before = draft.rank()
    add_candidates(edit draft)
    trim_bundles(edit draft)
    if draft.rank() < before { continue }

    absorb_bundles(edit draft)
    merge_bundles(edit draft)
    if draft.rank() < before { continue }

    split_bundles(edit draft)
    if draft.rank() >= before { return }
  }
}

// Lists the bundles that save the most first.
fn proposal_of<Item: Key + Copy>(draft: Draft, grid: Grid<Item>) -> Proposal<Item> {
  slots = draft.slots().sorted_by(slot => -draft.savings[slot])
  var positions = Map<Size, Size>()
  for position, slot in slots { positions[slot] = position }

  row_picks = List.filled_by(grid.rows.size, row => {
    needed = needed_picks(grid.rows[row].items, draft.bundles, draft.choices[row].picks)
    needed.map(slot => positions[slot]).sorted()
  })

  Proposal {
    bundles: slots.map(slot => grid.items_in(draft.bundles[slot])),
    picks: grid.owner_rows.map(row => row_picks[row]),
  }
}
