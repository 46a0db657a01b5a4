// Only for old callers, whose own claims may name these rules. They take just the Charges, as they
// did before there were settings. New code passes a Policy to the rule that each one calls.
part of plan

import ../terms { Charges }

pub spec fn Plan.is_settled(
  self,
  owners: Map<Owner, Set<Item>>,
  charges: Charges,
  mode: Mode,
) -> Bool {
  @is_valid(owners, Policy.of(charges), mode)
}

pub spec fn Plan.is_charged_fairly(self, charges: Charges) -> Bool { @adds_up(Policy.of(charges)) }

pub spec fn Plan.needs_every_bundle(self, owners: Map<Owner, Set<Item>>, charges: Charges) -> Bool {
  @loses_by_any_removal(owners, Policy.of(charges))
}

pub spec fn Plan.has_only_paying_bundles(self, charges: Charges) -> Bool {
  @every_bundle_pays(Policy.of(charges))
}

pub spec fn Plan.matches_exact_fit(self, bundles: Int, charges: Charges) -> Bool {
  @rivals_exact_fit(bundles, 0, Policy.of(charges))
}
