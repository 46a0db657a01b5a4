part of plan

import ../assignment { exact_picks_need_no_exceptions, others_are_kept, saving_is_what_is_lost }
import ./sums { same_sum }

// What `exceptions_saved_by` counts is what removing the bundle would add.
pub proof fn saving_is_what_removal_adds<Owner: Key + Copy, Item: Key + Copy>(
  plan: Plan<Owner, Item>,
  bundle: Int,
  owners: Map<Owner, Set<Item>>,
  charges: Charges,
) {
  require 0 <= bundle < plan.bundles.size
  require plan.reproduces(owners), plan.is_in_order(owners), plan.is_charged_fairly(charges)
  claim plan.exceptions_without(bundle, owners) == plan.exceptions() + plan.saving_from(bundle)

  entries = owners.entry_list()
  assignments = plan.assignments.values()
  prove every at in 0..owners.size {
    identical(plan.assignments.get(entries[at].key), some(assignments[at]))
  }

  prove every at in 0..owners.size {
    assignments[at].exceptions_without(bundle, entries[at].value, plan.bundles)
      == assignments[at].added.size
        + assignments[at].withheld.size
        + assignments[at].saving_from(bundle, plan.bundles)
  } by {
    saving_is_what_is_lost(assignments[at], bundle, entries[at].value, plan.bundles)
  }

  same_sum(
    entries,
    owner => plan.exceptions_of(owner.key, owner.value, bundle),
    assignments,
    each => each.added.size + each.withheld.size + each.saving_from(bundle, plan.bundles),
  )
}

proof fn paying_bundles_are_needed<Owner: Key + Copy, Item: Key + Copy>(
  plan: Plan<Owner, Item>,
  owners: Map<Owner, Set<Item>>,
  charges: Charges,
) {
  require plan.reproduces(owners), plan.is_in_order(owners), plan.is_charged_fairly(charges)
  claim plan.has_only_paying_bundles(charges) == plan.needs_every_bundle(owners, charges)

  prove every bundle in 0..plan.bundles.size {
    plan.charge_without(bundle, owners, charges)
      == plan.total_charge - charges.per_bundle + charges.per_exception * plan.saving_from(bundle)
  } by {
    saving_is_what_removal_adds(plan, bundle, owners, charges)
  }
}

// Following the picks that remain leaves the exceptions that `exceptions_without` defines.
proof fn removal_is_as_defined<Owner: Key + Copy, Item: Key + Copy>(
  before: Plan<Owner, Item>,
  bundle: Size,
  proposal: Proposal<Item>,
  after: Plan<Owner, Item>,
  owners: Map<Owner, Set<Item>>,
  charges: Charges,
  mode: Mode,
) {
  require bundle < before.bundles.size
  require before.is_sound(owners, charges, mode), after.is_sound(owners, charges, mode)
  require identical(proposal.bundles, before.bundles.without(bundle)),
    identical(after.bundles, proposal.bundles)
  require after.follows(proposal, owners, mode)
  require every at in 0..owners.size {
    before.assignments.values()[at].leaves(proposal.picks[at], bundle)
  }

  claim after.exceptions() == before.exceptions_without(bundle, owners)

  entries = owners.entry_list()
  had = before.assignments.values()
  has = after.assignments.values()
  prove every at in 0..owners.size {
    identical(before.assignments.get(entries[at].key), some(had[at]))
  }

  prove every at in 0..owners.size {
    identical(after.assignments.get(entries[at].key), some(has[at]))
  }

  prove every at in 0..owners.size {
    has[at].added.size + has[at].withheld.size
      == had[at].exceptions_without(bundle, entries[at].value, before.bundles)
  } by {
    others_are_kept(
      had[at],
      bundle,
      proposal.picks[at],
      has[at],
      entries[at].value,
      before.bundles,
      after.bundles,
      mode,
    )
  }

  same_sum(
    entries,
    owner => before.exceptions_of(owner.key, owner.value, bundle),
    has,
    each => each.added.size + each.withheld.size,
  )
}

proof fn exact_fit_has_no_exceptions<Owner: Key + Copy, Item: Key + Copy>(
  plan: Plan<Owner, Item>,
  proposal: Proposal<Item>,
  owners: Map<Owner, Set<Item>>,
  charges: Charges,
  mode: Mode,
) {
  require plan.is_sound(owners, charges, mode), plan.follows(proposal, owners, mode)
  require identical(plan.bundles, proposal.bundles)
  claim if proposal.fits_exactly(owners) { plan.exceptions() == 0 }

  assignments = plan.assignments.values()
  if proposal.fits_exactly(owners) {
    prove every at in 0..owners.size {
      identical(plan.assignments.get(owners.entry_list()[at].key), some(assignments[at]))
    }

    prove every at in 0..owners.size {
      assignments[at].added.size + assignments[at].withheld.size == 0
    } by {
      exact_picks_need_no_exceptions(
        assignments[at],
        proposal.picks[at],
        owners.values()[at],
        plan.bundles,
        mode,
      )
    }
  }
}
