// Looks for a cheap plan, by deciding where a search starts and which shortcuts it takes. The work
// itself is in rounds.stet, and the special cases are in baseline.stet and tight.stet.
import ./baseline { parts_of }
import ./bits { intersection }
import ./choosing/choice { needed_picks }
import ./draft { Draft }
import ./grid { Grid, Row }
import ./pace { Pace }
import ./plan { Proposal }
import ./rounds { search_from, search_leniently }
import ./starts { one_per_item, one_per_row }
import ./terms { Policy }
import ./tight { tight_draft, tight_start }

// What a search finds first, whichever mode was asked for. It withholds nothing, so both allow it.
// A lenient search carries on from a strict draft. A tight one, which is an exact fit that may have
// been finished in either mode, is the answer for both.
pub type FirstDraft = strict(Draft) | tight(Draft)

pub fn first_draft(rows: [Row], item_count: Size, policy: Policy) -> FirstDraft {
  from rows

  draft = strict_draft(rows, item_count, policy)
  if tight_start(rows, item_count, policy) is some(start) {
    :tight(tight_draft(draft, start))
  } else {
    :strict(or_obvious(draft, item_count))
  }
}

pub fn FirstDraft.as_it_is(self) -> read Draft {
  match self {
    :strict(draft) | :tight(draft) => draft
  }
}

pub fn FirstDraft.for_lenient_mode(self, item_count: Size) -> Draft {
  match self {
    :strict(draft) => lenient_draft(draft, item_count)
    :tight(draft) => draft
  }
}

// Starts from no bundles, unless the table has a baseline to search apart.
fn strict_draft(rows: [Row], item_count: Size, policy: Policy) -> Draft {
  parts = parts_of(rows, item_count) else return search_from([], rows, policy, :strict)
  apart = parts.search_apart(rows, policy, :strict, part => {
    searched = search_from(part.start, part.rows, policy, :strict, :hurried)
    or_obvious(searched, item_count).held_bundles()
  })

  apart else search_from([], rows, policy, :strict, Pace.with_a_baseline(policy))
}

// If a strict search is stuck above the charge of an obvious plan, it starts again from that plan.
fn or_obvious(take draft: Draft, item_count: Size) -> Draft {
  from draft

  Draft { rows, policy, pace, .. } = draft
  starts =
    [one_per_row(rows, policy), one_per_item(rows, item_count, policy)].filter_map(start => start)
  cheapest = starts.min_by(start => start.charge) else return draft
  if draft.charge() <= cheapest.charge { return draft }
  search_from(cheapest.bundles(rows), rows, policy, :strict, pace)
}

// Searches a baseline apart too, if the table has one.
fn lenient_draft(strict: Draft, item_count: Size) -> Draft {
  Draft { rows, policy, .. } = strict
  parts = parts_of(rows, item_count) else return search_leniently(strict)

  apart = parts.search_apart(rows, policy, :lenient, part => {
    bundles = strict.bundles.map(bundle => intersection(bundle, part.items))
    var share = Draft.of(bundles, part.rows, policy, :strict, :hurried)
    share.remove_unpaid()
    search_leniently(share).held_bundles()
  })

  if apart is some(draft) and draft.charge() <= strict.charge() {
    draft
  } else {
    search_leniently(strict)
  }
}

// Lists the bundles that save the most first.
pub fn proposal_of<Item: Key + Copy>(draft: Draft, grid: Grid<Item>) -> Proposal<Item> {
  slots = draft.slots().sorted_by(slot => -draft.worth(slot))
  var positions = Map<Size, Size>()
  for position, slot in slots { positions[slot] = position }

  row_picks = List.filled_by(grid.rows.size, row => {
    needed = needed_picks(grid.rows[row].items, draft.bundles, draft.choices[row].picks)
    needed.map(slot => positions[slot])
  })

  Proposal {
    bundles: slots.map(slot => grid.items_in(draft.bundles[slot])),
    picks: grid.owner_rows.map(row => row_picks[row]),
  }
}
