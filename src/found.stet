// Makes plans of the search's drafts, and chooses among them.
import ./draft { Draft }
import ./grid { Grid, grid_of }
import ./obvious { is_good_enough, or_exact_fit }
import ./plan { Plan, beats_no_bundles, settle }
import ./search { FirstDraft, first_draft, proposal_of }
import ./terms { Mode, Policy }

pub fn best_plan<Owner: Key + Copy, Item: Key + Copy + Owned>(
  owners: Map<Owner, Set<Item>>,
  policy: Policy,
  mode: Mode,
) -> Plan<Owner, Item> {
  from owners
  claim result.is_valid_and_cheap(owners, policy, mode)

  grid = grid_of(owners)
  found = found_from(first_draft(grid.rows, grid.items.size, policy), owners, grid, policy, mode)
  if policy.has_limits() {
    or_unlimited(found.plan, owners, grid, policy, mode)
  } else {
    found.plan
  }
}

// `plan` is for the mode that was asked for. A lenient search finds the strict one on its way.
pub data Found<Owner: Key + Copy, Item: Key + Copy> {
  plan: Plan<Owner, Item>,
  strict: Plan<Owner, Item>,
}

// Carries on from a search's first draft.
pub fn found_from<Owner: Key + Copy, Item: Key + Copy + Owned>(
  first: FirstDraft,
  owners: Map<Owner, Set<Item>>,
  grid: Grid<Item>,
  policy: Policy,
  mode: Mode,
) -> Found<Owner, Item> {
  from owners
  claim result.plan.is_valid_and_cheap(owners, policy, mode)
  claim result.strict.is_valid_and_cheap(owners, policy, :strict)

  searched = settle(owners, proposal_of(first.as_it_is(), grid), policy, :strict)
  strict = or_exact_fit(searched, owners, policy)
  proof beats_no_bundles(strict, owners, policy)
  plan = match mode {
    :strict => strict
    :lenient => lenient_plan(first.for_lenient_mode(grid.items.size), strict, owners, grid, policy)
  }

  Found { plan, strict }
}

// Lenient mode allows the strict plan too, so that stands unless the draft is as good.
fn lenient_plan<Owner: Key + Copy, Item: Key + Copy + Owned>(
  draft: Draft,
  strict: Plan<Owner, Item>,
  owners: Map<Owner, Set<Item>>,
  grid: Grid<Item>,
  policy: Policy,
) -> Plan<Owner, Item> {
  from strict, owners
  proved require strict.is_valid_and_cheap(owners, policy, :strict)
  claim result.is_valid_and_cheap(owners, policy, :lenient)
    and result.total_charge <= strict.total_charge

  lenient = settle(owners, proposal_of(draft, grid), policy, :lenient)
  if is_good_enough(lenient, strict.total_charge, owners, policy) { lenient } else { strict }
}

// A search may pass through larger plans on its way to a small one, and a limit blocks that. So
// this searches again with no limits, and returns that plan if it keeps them anyway and is cheaper.
fn or_unlimited<Owner: Key + Copy, Item: Key + Copy + Owned>(
  take plan: Plan<Owner, Item>,
  owners: Map<Owner, Set<Item>>,
  grid: Grid<Item>,
  policy: Policy,
  mode: Mode,
) -> Plan<Owner, Item> {
  from plan, owners
  proved require plan.is_valid_and_cheap(owners, policy, mode)
  claim result.is_valid_and_cheap(owners, policy, mode)

  first = first_draft(grid.rows, grid.items.size, policy.without_limits())
  unlimited = found_from(first, owners, grid, policy.without_limits(), mode)
  proof limits_only_ask_to_be_kept(unlimited.plan, owners, policy, mode)
  proof limits_only_ask_to_be_kept(unlimited.strict, owners, policy, :strict)
  if beats(unlimited.plan, plan, policy) { return unlimited.plan }
  if mode is :strict or not beats(unlimited.strict, plan, policy) { return plan }

  // Strict mode would return that plan, so lenient mode has to match it.
  lenient_plan(first.as_it_is().used_leniently(policy), unlimited.strict, owners, grid, policy)
}

fn beats<Owner: Key + Copy, Item: Key + Copy>(
  plan: Plan<Owner, Item>,
  other: Plan<Owner, Item>,
  policy: Policy,
) -> Bool {
  plan.total_charge < other.total_charge and plan.is_within_limits(policy)
}

proof fn limits_only_ask_to_be_kept<Owner: Key + Copy, Item: Key + Copy>(
  plan: Plan<Owner, Item>,
  owners: Map<Owner, Set<Item>>,
  policy: Policy,
  mode: Mode,
) {
  require plan.is_valid_and_cheap(owners, policy.without_limits(), mode)
  claim if plan.keeps_limits(policy) { plan.is_valid_and_cheap(owners, policy, mode) }
}
