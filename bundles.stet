// Finds a small set of reusable bundles whose unions reproduce a table of who has what.

pub module

import ./src/assignment
import ./src/grid { grid_of }
import ./src/obvious { all_items, different_sets, or_exact_fit }
import ./src/plan { beats_no_bundles, is_good_enough, settle }
import ./src/search { lenient_draft, proposal_of, strict_draft }
import ./src/terms

pub type Charge = terms.Charge
pub type Charges = terms.Charges
pub type Mode = terms.Mode
pub type Assignment<Item: Key + Copy> = assignment.Assignment<Item>
pub type Plan<Owner: Key + Copy, Item: Key + Copy> = plan.Plan<Owner, Item>

// The rules on a plan are stated against this. A caller only needs it for claims of their own.
pub type Policy = terms.Policy

// Returns some bundles, which of them each owner gets, and the items to add or withhold so that
// each owner has exactly their set. It looks for a low total charge, but may miss the lowest. The
// same input, in the same order, always gives the same plan.
pub fn find<Owner: Key + Copy, Item: Key + Copy + Owned>(
  owners: Map<Owner, Set<Item>>,
  charges: Charges,
  mode: Mode,
) -> Plan<Owner, Item> {
  claim result.reproduces(owners)
  claim if mode is :strict { result.stays_within(owners) }
  claim result.is_in_order(owners)
  claim result.needs_every_bundle(owners, charges)
  claim result.has_only_paying_bundles(charges)
  claim result.is_charged_fairly(charges)
  claim result.total_charge <= charges.per_exception * owners.values().sum(items => items.size)
  claim result.total_charge <= charges.per_bundle * different_sets(owners.values())
  claim result.total_charge <= charges.per_bundle * all_items(owners).size
  claim if charges.per_bundle < charges.per_exception { result.exceptions() == 0 }

  policy = Policy.of(charges)
  grid = grid_of(owners)
  draft = strict_draft(grid.rows, grid.items.size, policy)
  searched = settle(owners, proposal_of(draft, grid), policy, :strict)
  strict = or_exact_fit(searched, owners, policy)
  proof beats_no_bundles(strict, owners, policy)
  if mode is :strict { return strict }

  // Lenient mode allows the strict plan too, so that stands unless this one is as good.
  lenient = settle(owners, proposal_of(lenient_draft(draft), grid), policy, :lenient)
  if is_good_enough(lenient, strict.total_charge, policy) { lenient } else { strict }
}

// Allowing items to be withheld never makes a plan cost more.
pub proof fn lenient_costs_no_more<Owner: Key + Copy, Item: Key + Copy + Owned>(
  owners: Map<Owner, Set<Item>>,
  charges: Charges,
) {
  claim if find(owners, charges, :lenient) returns lenient {
    if find(owners, charges, :strict) returns strict { lenient.total_charge <= strict.total_charge }
  }
}
