// Only for old callers, whose own proofs may use this. New code uses `lenient_costs_no_more_with`.
part of bundles

pub proof fn lenient_costs_no_more<Owner: Key + Copy, Item: Key + Copy + Owned>(
  owners: Map<Owner, Set<Item>>,
  charges: Charges,
) {
  claim if find(owners, charges, :lenient) returns lenient {
    if find(owners, charges, :strict) returns strict { lenient.total_charge <= strict.total_charge }
  }

  lenient_costs_no_more_with(owners, charges, Settings {})
}
