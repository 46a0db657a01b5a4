// Looks for a cheap plan, by improving a draft until no step helps.
import ./candidates { add_candidates }
import ./choice { needed_picks }
import ./draft { Draft }
import ./grid { Grid, grid_of }
import ./plan { Proposal }
import ./reshape { absorb_bundles, merge_bundles, split_bundles, trim_bundles }
import ./terms { Charges, Mode }

pub fn propose<Owner: Key, Item: Key + Copy + Owned>(
  owners: Map<Owner, Set<Item>>,
  charges: Charges,
  mode: Mode,
) -> Proposal<Item> {
  grid = grid_of(owners)
  var draft = Draft.new(grid.rows, charges, mode)
  improve(edit draft)
  draft.finish()
  proposal_of(draft, grid)
}

// A later step waits until the earlier ones have nothing left to do. Splitting too soon breaks real
// packs into fragments, to mend exceptions that a new bundle would have mended better.
fn improve(edit draft: Draft) {
  loop {
    before = draft.rank()
    add_candidates(edit draft)
    trim_bundles(edit draft)
    if draft.rank() < before { continue }

    absorb_bundles(edit draft)
    merge_bundles(edit draft)
    if draft.rank() < before { continue }

    split_bundles(edit draft)
    if draft.rank() >= before { return }
  }
}

// Lists the bundles that save the most first.
fn proposal_of<Item: Key + Copy>(draft: Draft, grid: Grid<Item>) -> Proposal<Item> {
  slots = draft.slots().sorted_by(slot => -draft.savings[slot])
  var positions = Map<Size, Size>()
  for position, slot in slots { positions[slot] = position }

  row_picks = List.filled_by(grid.rows.size, row => {
    needed = needed_picks(grid.rows[row].items, draft.bundles, draft.choices[row].picks)
    needed.map(slot => positions[slot]).sorted()
  })

  Proposal {
    bundles: slots.map(slot => grid.items_in(draft.bundles[slot])),
    picks: grid.owner_rows.map(row => row_picks[row]),
  }
}
