// Finds a small set of reusable bundles whose unions reproduce a table of who has what.

pub module

import ./src/assignment
import ./src/found { best_plan }
import ./src/obvious { rivals_obvious_fits }
import ./src/plan { valid_plan_is_updatable }
import ./src/terms

part src/old_callers/bundles

pub type Charge = terms.Charge
pub type Charges = terms.Charges
pub type Limit = terms.Limit
pub type Settings = terms.Settings
pub type Mode = terms.Mode
pub type Assignment<Item: Key + Copy> = assignment.Assignment<Item>

// To change one owner without a new search, see `Plan.updated` in src/update.stet.
pub type Plan<Owner: Key + Copy, Item: Key + Copy> = plan.Plan<Owner, Item>

// The rules on a plan are stated against this. A caller only needs it for claims of their own.
pub type Policy = terms.Policy

// Returns some bundles, which of them each owner gets, and the items to add or withhold so that
// each owner has exactly their set. It keeps any limits in the settings, and looks for a low total
// charge, but may miss the lowest. Limits that the plan without them would keep never raise the
// total. The same input, in the same order, always gives the same plan.
pub fn find<Owner: Key + Copy, Item: Key + Copy + Owned>(
  owners: Map<Owner, Set<Item>>,
  charges: Charges,
  mode: Mode,
  settings: Settings = Settings {},
) -> Plan<Owner, Item> {
  claim result.reproduces(owners)
  claim if mode is :strict { result.stays_within(owners) }
  claim result.is_in_order(owners)
  claim if settings.max_bundles is some(most) { result.bundles.size <= most }
  claim if settings.max_per_owner is some(most) {
    every _, assignment in result.assignments { assignment.bundles.size <= most }
  }

  claim result.loses_by_any_removal(owners, Policy.of(charges, settings))
  claim result.every_bundle_pays(Policy.of(charges, settings))
  claim result.every_grant_pays(Policy.of(charges, settings))
  claim result.adds_up(Policy.of(charges, settings))
  claim result.total_charge <= charges.per_exception * owners.values().sum(items => items.size)
  claim rivals_obvious_fits(result, owners, Policy.of(charges, settings))
  claim result.is_updatable(Policy.of(charges, settings), mode)

  policy = Policy.of(charges, settings)
  best = best_plan(owners, policy, mode)

  // The prover can find this by itself, but slowly, and each caller's program proves it again.
  proof valid_plan_is_updatable(best, owners, policy, mode)
  best
}

// Allowing items to be withheld never makes a plan cost more.
pub proof fn lenient_costs_no_more_with<Owner: Key + Copy, Item: Key + Copy + Owned>(
  owners: Map<Owner, Set<Item>>,
  charges: Charges,
  settings: Settings,
) {
  claim if find(owners, charges, :lenient, settings) returns lenient {
    if find(owners, charges, :strict, settings) returns strict {
      lenient.total_charge <= strict.total_charge
    }
  }
}

// Setting limits never raises the total, if the plan without them keeps them anyway.
pub proof fn kept_limits_cost_nothing<Owner: Key + Copy, Item: Key + Copy + Owned>(
  owners: Map<Owner, Set<Item>>,
  charges: Charges,
  mode: Mode,
  settings: Settings,
) {
  claim if find(owners, charges, mode, Settings {
    per_grant: settings.per_grant,
  }) returns unlimited {
    if find(owners, charges, mode, settings) returns limited {
      if unlimited.keeps_limits(Policy.of(charges, settings)) {
        limited.total_charge <= unlimited.total_charge
      }
    }
  }
}
