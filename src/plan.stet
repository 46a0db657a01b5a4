// Turns a proposal into a plan. The search only proposes, so the rules that are proved here hold
// whatever it comes up with.
import ./assignment { Assignment, assign, granted_at_most_once, only_one_is_lost, supplies }
import ./holders { Holders }
import ./terms { Mode, Policy }

part stages, update, dropping, old_callers/plan, proofs/plan, proofs/update

pub data Plan<Owner: Key + Copy, Item: Key + Copy> {
  bundles: List<Set<Item>>,
  assignments: Map<Owner, Assignment<Item>>,
  total_charge: i128,
}

// `picks` has a list of positions in `bundles` for each owner, in the owners' order.
pub data Proposal<Item: Key + Copy> { bundles: List<Set<Item>>, picks: List<List<Size>> }

// Returns what the proposal's bundles and grants come to.
pub fn Proposal.charge(self, policy: Policy) -> i128 {
  claim result == policy.per_bundle * @bundles.size + policy.per_grant * @grants()

  policy.total(@bundles.size, @picks.sum(picks => picks.size), 0)
}

pub fn Proposal.is_within_limits(self, policy: Policy) -> Bool {
  claim result == @keeps_limits(policy)

  @bundles.size <= policy.max_bundles and @picks.all(picks => picks.size <= policy.max_per_owner)
}

// Makes a plan of the proposal, leaving out any grant or bundle that doesn't pay for itself, or is
// over a limit.
pub fn settle<Owner: Key + Copy, Item: Key + Copy>(
  owners: Map<Owner, Set<Item>>,
  proposal: Proposal<Item>,
  policy: Policy,
  mode: Mode,
) -> Plan<Owner, Item> {
  claim result.is_valid(owners, policy, mode)
  claim if proposal.fits_exactly(owners) and proposal.keeps_limits(policy) {
    result.rivals_exact_fit(proposal.bundles.size, proposal.grants(), policy)
  }

  var plan = follow(owners, proposal, policy, mode)
  proof exact_fit_has_no_exceptions(plan, proposal, owners, policy, mode)
  proof no_more_than_proposed(plan, proposal, owners, policy, mode)
  loop {
    decreases plan.bundles.size + plan.grants()

    invariant if proposal.fits_exactly(owners) and proposal.keeps_limits(policy) {
      plan.keeps_limits(policy)
        and plan.rivals_exact_fit(proposal.bundles.size, proposal.grants(), policy)
    }

    surplus = plan.find_over_limit(policy) else plan.find_unpaid(policy) else {
      proof paying_bundles_are_needed(plan, owners, policy)
      return plan
    }

    plan = plan.without_surplus(surplus, owners, policy, mode)
  }
}

fn follow<Owner: Key + Copy, Item: Key + Copy>(
  owners: Map<Owner, Set<Item>>,
  proposal: Proposal<Item>,
  policy: Policy,
  mode: Mode,
) -> Plan<Owner, Item> {
  claim identical(result.bundles, proposal.bundles)
  claim result.is_valid_but_for_surplus(owners, policy, mode)
  claim result.follows(proposal, owners, mode)

  var assignments = Map<Owner, Assignment<Item>>()
  for at in 0..owners.size {
    invariant assignments.keys() == owners.keys()[..at] and at <= proposal.picks.size
    invariant every earlier in 0..at {
      given = assignments.values()[earlier]
      items = owners.values()[earlier]
      given.is_sound(items, proposal.bundles, mode)
        and given.follows(proposal.picks[earlier], items, proposal.bundles, mode)
        and given.bundles.size <= proposal.picks[earlier].size
    }

    assignments[owners.key_at(at)] =
      assign(owners.value_at(at), proposal.bundles, proposal.picks[at], mode)
  }

  var plan = Plan { bundles: proposal.bundles, assignments, total_charge: 0 }
  plan.total_charge = policy.total(plan.bundles.size, plan.grant_count(), plan.exception_count())
  plan
}

// Returns the plan without one of its bundles. Every owner keeps their others.
fn Plan.without(
  self,
  bundle: Size,
  owners: Map<Owner, Set<Item>>,
  policy: Policy,
  mode: Mode,
) -> Plan<Owner, Item> {
  proved require bundle < @bundles.size and @is_valid_but_for_surplus(owners, policy, mode)
  claim identical(result.bundles, @bundles.without(bundle))
  claim result.is_valid_but_for_surplus(owners, policy, mode)
  claim result.exceptions() == @exceptions_without(bundle, owners)
  claim result.grants() <= @grants() - @grants_of(bundle)
  claim if @keeps_limits(policy) { result.keeps_limits(policy) }

  var proposal = Proposal<Item> {
    bundles: copy @bundles,
    picks: @assignments.map((_, assignment) => assignment.picks_without(bundle)),
  }

  _ = proposal.bundles.remove(bundle)
  plan = follow(owners, proposal, policy, mode)
  proof removal_is_as_defined(self, bundle, proposal, plan, owners, policy, mode)
  proof others_are_proposed(self, bundle, proposal, policy)
  plan
}

// Returns the plan without one grant. The owner keeps their other bundles.
fn Plan.without_grant(
  take self,
  owner: Owner,
  bundle: Size,
  owners: Map<Owner, Set<Item>>,
  policy: Policy,
  mode: Mode,
) -> Plan<Owner, Item> {
  proved require @is_valid_but_for_surplus(owners, policy, mode)
  proved require @assignments.has(owner) and @assignments[owner].bundles.has(bundle)
  claim identical(result.bundles, old @bundles)
  claim result.is_valid_but_for_surplus(owners, policy, mode)
  claim result.grants() < (old self).grants()
  claim result.exceptions() == (old self).exceptions() + (old self).saving_for(owner, bundle)
  claim if (old self).keeps_limits(policy) { result.keeps_limits(policy) }

  spec had = @assignments[owner]
  @assignments[owner].revoke(bundle, @bundles, Holders.empty())
  proof only_one_is_lost(had, bundle, @assignments[owner], owners[owner], @bundles, mode)
  @total_charge = policy.total(@bundles.size, @grant_count(), @exception_count())
  self
}

type Surplus<Owner> = grant(Owner, Size) | bundle(Size)

fn Plan.without_surplus(
  take self,
  surplus: Surplus<Owner>,
  owners: Map<Owner, Set<Item>>,
  policy: Policy,
  mode: Mode,
) -> Plan<Owner, Item> {
  proved require @is_valid_but_for_surplus(owners, policy, mode) and @has(surplus)
  claim result.is_valid_but_for_surplus(owners, policy, mode)
  claim result.bundles.size + result.grants() < old @bundles.size + (old self).grants()
  claim if (old self).keeps_limits(policy) { result.keeps_limits(policy) }
  claim if (old self).is_unpaid(surplus, policy) { result.total_charge <= old @total_charge }

  // Where a bundle and a grant cost less than an exception, what doesn't pay saved none.
  claim if (old self).is_unpaid(surplus, policy)
      and policy.per_bundle + policy.per_grant < policy.per_exception {
    result.exceptions() <= (old self).exceptions()
  }

  match surplus {
    :grant(owner, bundle) => @without_grant(owner, bundle, owners, policy, mode)
    :bundle(bundle) => {
      proof saving_is_what_removal_adds(self, bundle, owners, policy)
      @without(bundle, owners, policy, mode)
    }
  }
}

pub fn Plan.is_within_limits(self, policy: Policy) -> Bool {
  claim result == @keeps_limits(policy)

  @find_over_limit(policy) is none
}

fn Plan.find_over_limit(self, policy: Policy) -> Surplus<Owner>? {
  claim (result is none) == @keeps_limits(policy)
  claim if result is some(surplus) { @has(surplus) }

  if @bundles.size > policy.max_bundles { return :bundle(@bundles.size - 1) }
  for owner, assignment in @assignments {
    if assignment.bundles.size > policy.max_per_owner {
      return :grant(owner, assignment.bundles[policy.max_per_owner])
    }
  }

  none
}

fn Plan.find_unpaid(self, policy: Policy) -> Surplus<Owner>? {
  proved require every _, assignment in @assignments {
    assignment.is_in_order() and every at in assignment.bundles { at < @bundles.size }
  }

  claim if result is none { @every_bundle_pays(policy) and @every_grant_pays(policy) }
  claim if result is some(surplus) { @has(surplus) and @is_unpaid(surplus, policy) }

  for bundle in 0..@bundles.size {
    invariant every earlier in 0..bundle { @pays_throughout(earlier, policy) }

    if @find_unpaid_in(bundle, policy) is some(surplus) { return surplus }
  }

  none
}

// A bundle is only judged once all of its grants pay.
fn Plan.find_unpaid_in(self, bundle: Size, policy: Policy) -> Surplus<Owner>? {
  proved require bundle < @bundles.size
  proved require every _, assignment in @assignments { assignment.is_in_order() }
  claim if result is none { @pays_throughout(bundle, policy) }
  claim if result is some(surplus) { @has(surplus) and @is_unpaid(surplus, policy) }

  var saved = 0, grants: Size = 0
  for at in 0..@assignments.size {
    invariant saved == @assignments.values()[..at].sum(each => each.saving_from(bundle, @bundles))
    invariant grants == @assignments.values()[..at].sum(each => each.grants_of(bundle))
    invariant grants <= saved
    invariant every earlier in 0..at {
      @assignments.values()[earlier].pays_for(bundle, @bundles, policy)
    }

    assignment = @assignments.value_at(at)
    proof granted_at_most_once(assignment, bundle)
    if not assignment.bundles.has(bundle) { continue }
    saving = assignment.exceptions_saved_by(bundle, @bundles)
    if not policy.is_worth_a_grant(saving) { return :grant(@assignments.key_at(at), bundle) }
    saved += saving
    grants += 1
  }

  if policy.is_worth_a_bundle(saved, grants) { none } else { :bundle(bundle) }
}

// Counts the bundles that are given, over all owners.
pub fn Plan.grant_count(self) -> Size {
  claim result == @grants()

  var count = 0
  for _, assignment in @assignments { count += assignment.bundles.size }
  count
}

// Counts the items that are added or withheld, over all owners.
pub fn Plan.exception_count(self) -> Size {
  claim result == @exceptions()

  var count = 0
  for _, assignment in @assignments { count += assignment.exception_count() }
  count
}

// Returns how many more exceptions there would be without the bundle at this position, if its
// owners kept their other bundles.
pub fn Plan.exceptions_saved_by(self, bundle: Size) -> Int {
  require bundle < @bundles.size
  claim result == @saving_from(bundle)

  var saved = 0
  for _, assignment in @assignments { saved += assignment.exceptions_saved_by(bundle, @bundles) }
  saved
}

// The package's claims are written in terms of these definitions. stages.stet combines them.

// Each owner is supplied with what was picked for them, if the mode allows it.
spec fn Plan.follows(
  self,
  proposal: Proposal<Item>,
  owners: Map<Owner, Set<Item>>,
  mode: Mode,
) -> Bool {
  @assignments.size == owners.size <= proposal.picks.size and every at in 0..owners.size {
    @assignments.values()[at].bundles.size <= proposal.picks[at].size
      and @assignments.values()[at]
        .follows(proposal.picks[at], owners.values()[at], proposal.bundles, mode)
  }
}

// The plan has exactly these owners, and gives each of them exactly their items.
pub spec fn Plan.reproduces(self, owners: Map<Owner, Set<Item>>) -> Bool {
  @assignments.size == owners.size and every owner, items in owners {
    @assignments.get(owner) is some(assignment) and assignment.reproduces(items, @bundles)
  }
}

// The owners are in the order they were given. Each one's bundles ascend, with none listed twice.
pub spec fn Plan.is_in_order(self, owners: Map<Owner, Set<Item>>) -> Bool {
  @assignments.keys() == owners.keys()
    and every _, assignment in @assignments { assignment.is_in_order() }
}

// Nobody gets a bundle that holds an item they didn't have.
pub spec fn Plan.stays_within(self, owners: Map<Owner, Set<Item>>) -> Bool {
  every owner, items in owners {
    @assignments.get(owner) is some(assignment) and assignment.stays_within(items, @bundles)
  }
}

// The total is what the bundles, grants and exceptions come to. Each exception changes something.
pub spec fn Plan.adds_up(self, policy: Policy) -> Bool {
  @total_charge
      == policy.per_bundle * @bundles.size
        + policy.per_grant * @grants()
        + policy.per_exception * @exceptions()
    and every _, assignment in @assignments { assignment.has_no_idle_exception(@bundles) }
}

pub spec fn Plan.exceptions(self) -> Int {
  @assignments.values().sum(each => each.added.size + each.withheld.size)
}

pub spec fn Plan.keeps_limits(self, policy: Policy) -> Bool {
  @bundles.size <= policy.max_bundles
    and every _, assignment in @assignments { assignment.bundles.size <= policy.max_per_owner }
}

pub spec fn Plan.grants(self) -> Int { @assignments.values().sum(each => each.bundles.size) }

spec fn Plan.grants_of(self, bundle: Int) -> Int {
  @assignments.values().sum(each => each.grants_of(bundle))
}

pub spec fn Proposal.keeps_limits(self, policy: Policy) -> Bool {
  @bundles.size <= policy.max_bundles
    and every picks in @picks { picks.size <= policy.max_per_owner }
}

pub spec fn Proposal.grants(self) -> Int { @picks.sum(picks => picks.size) }

// The bundles that are picked for each owner come to exactly their set.
pub spec fn Proposal.fits_exactly<Item: Key + Copy, Owner: Key + Copy>(
  self,
  owners: Map<Owner, Set<Item>>,
) -> Bool {
  @picks.size == owners.size and every at in 0..owners.size {
    every item: Item {
      supplies(@bundles, @picks[at], item) == owners.values()[at].has(item)
    }
  }
}

// The plan is as cheap as an exact fit of this size. If a bundle and a grant cost less than an
// exception, it's an exact fit too.
pub spec fn Plan.rivals_exact_fit(self, bundles: Int, grants: Int, policy: Policy) -> Bool {
  @total_charge <= policy.per_bundle * bundles + policy.per_grant * grants
    and (policy.per_bundle + policy.per_grant >= policy.per_exception or @exceptions() == 0)
}

// Removing any one bundle would raise the total charge.
pub spec fn Plan.loses_by_any_removal(self, owners: Map<Owner, Set<Item>>, policy: Policy) -> Bool {
  every bundle in 0..@bundles.size { @charge_without(bundle, owners, policy) > @total_charge }
}

// What the plan would cost without this bundle, if every owner kept their other bundles.
spec fn Plan.charge_without(
  self,
  bundle: Int,
  owners: Map<Owner, Set<Item>>,
  policy: Policy,
) -> Int {
  policy.per_bundle * (@bundles.size - 1)
    + policy.per_grant * (@grants() - @grants_of(bundle))
    + policy.per_exception * @exceptions_without(bundle, owners)
}

spec fn Plan.exceptions_without(self, bundle: Int, owners: Map<Owner, Set<Item>>) -> Int {
  owners.entry_list().sum(owner => @exceptions_of(owner.key, owner.value, bundle))
}

spec fn Plan.exceptions_of(self, owner: Owner, items: Set<Item>, removed: Int) -> Int {
  assignment = @assignments.get(owner) else return 0
  assignment.exceptions_without(removed, items, @bundles)
}

// Each bundle, with its grants, costs less than the exceptions that it saves.
pub spec fn Plan.every_bundle_pays(self, policy: Policy) -> Bool {
  every bundle in 0..@bundles.size {
    policy.per_exception * @saving_from(bundle)
      > policy.per_bundle + policy.per_grant * @grants_of(bundle)
  }
}

// Each grant costs less than the exceptions that it saves its owner.
pub spec fn Plan.every_grant_pays(self, policy: Policy) -> Bool {
  every _, assignment in @assignments {
    every bundle in assignment.bundles {
      policy.per_exception * assignment.saving_from(bundle, @bundles) > policy.per_grant
    }
  }
}

spec fn Plan.saving_for(self, owner: Owner, bundle: Int) -> Int {
  assignment = @assignments.get(owner) else return 0
  assignment.saving_from(bundle, @bundles)
}

spec fn Plan.saving_from(self, bundle: Int) -> Int {
  @assignments.values().sum(assignment => assignment.saving_from(bundle, @bundles))
}
