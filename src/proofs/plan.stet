part of plan

import ../assignment { saving_is_what_is_lost }
import ./sums { same_sum }

// What `exceptions_saved_by` counts is what removing the bundle would add.
pub proof fn saving_is_what_removal_adds<Owner: Key + Copy, Item: Key + Copy>(
  plan: Plan<Owner, Item>,
  bundle: Int,
  owners: Map<Owner, Set<Item>>,
  charges: Charges,
) {
  require 0 <= bundle < plan.bundles.size
  require plan.reproduces(owners), plan.is_in_order(owners), plan.is_charged_fairly(charges)
  claim plan.exceptions_without(bundle, owners)
    == plan.assignments.values().sum(each => each.added.size + each.withheld.size)
      + plan.saving_from(bundle)

  entries = owners.entry_list()
  assignments = plan.assignments.values()
  prove every at in 0..owners.size {
    identical(plan.assignments.get(entries[at].key), some(assignments[at]))
  }

  prove every at in 0..owners.size {
    assignments[at].exceptions_without(bundle, entries[at].value, plan.bundles)
      == assignments[at].added.size
        + assignments[at].withheld.size
        + assignments[at].saving_from(bundle, plan.bundles)
  } by {
    saving_is_what_is_lost(assignments[at], bundle, entries[at].value, plan.bundles)
  }

  same_sum(
    entries,
    owner => plan.exceptions_of(owner.key, owner.value, bundle),
    assignments,
    each => each.added.size + each.withheld.size + each.saving_from(bundle, plan.bundles),
  )
}

proof fn paying_bundles_are_needed<Owner: Key + Copy, Item: Key + Copy>(
  plan: Plan<Owner, Item>,
  owners: Map<Owner, Set<Item>>,
  charges: Charges,
) {
  require plan.reproduces(owners), plan.is_in_order(owners), plan.is_charged_fairly(charges)
  claim plan.has_only_paying_bundles(charges) == plan.needs_every_bundle(owners, charges)

  prove every bundle in 0..plan.bundles.size {
    plan.charge_without(bundle, owners, charges)
      == plan.total_charge - charges.per_bundle + charges.per_exception * plan.saving_from(bundle)
  } by {
    saving_is_what_removal_adds(plan, bundle, owners, charges)
  }
}
