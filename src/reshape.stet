// Improves the bundles that have been chosen. A change is kept only if it makes the draft better.
import bitset { BitSet }
import ./bits { difference, union }
import ./draft { Draft }
import ./poll { Poll }

// Trims from each bundle the items that do its owners no good, and adds those that would.
pub fn trim_bundles(edit draft: Draft) {
  for slot in draft.slots() {
    fitted = best_fit(draft, slot) else continue
    draft.attempt((edit trial) => trial.put(slot, fitted))
  }
}

// Returns the items that would best suit a bundle's owners, or none if it has just those.
fn best_fit(draft: Draft, slot: Size) -> BitSet? {
  bundle = draft.bundles[slot]
  var poll = Poll.new()
  for row, choice in draft.choices {
    if not choice.picks.has(slot) { continue }
    poll.ask(draft.rows[row], union(difference(choice.supplied, bundle), choice.supplied_twice))
  }

  fitted = poll.best_bundle(draft.mode)
  if fitted.key() == bundle.key() { none } else { fitted }
}
