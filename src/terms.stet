// What a plan is charged for, and what it may do.

part old_callers/terms

pub type Charge = Int where it >= 0

// A bundle is charged once, however many owners get it. An exception is one item that's added to
// one owner, or withheld from one owner.
pub data Charges { per_bundle: Charge, per_exception: Charge }

pub type Limit = Int where it >= 0

pub data Settings {
  // The charge for a grant, which is one bundle given to one owner.
  per_grant: Charge = 0,
  // The most bundles that any one owner may get.
  max_per_owner: Limit? = none,
  // The most bundles in the whole plan.
  max_bundles: Limit? = none,
}

// In strict mode, nobody gets a bundle that holds an item they didn't have. In lenient mode they
// may, and that item is then withheld from them.
pub type Mode = strict | lenient

// The total is wider than a charge, so that a caller can use the largest Int to mean "never". It
// leaves out any charge for grants.
pub fn Charges.total(self, bundles: Size, exceptions: Size) -> i128 {
  claim result == @per_bundle * bundles + @per_exception * exceptions

  i128(@per_bundle) * bundles + i128(@per_exception) * exceptions
}

// All that a plan is judged by. Callers take Charges apart, so that record can't gain a field.
pub data Policy {
  per_bundle: Charge,
  per_grant: Charge = 0,
  per_exception: Charge,
  max_per_owner: Limit = no_limit,
  max_bundles: Limit = no_limit,
}

// No list is this long.
const no_limit = Int.max_value()

pub fn Policy.of(charges: Charges, settings: Settings = Settings {}) -> Policy {
  // The claims on `find` call this too, so a slip here wouldn't show in them.
  claim result.per_bundle == charges.per_bundle and result.per_exception == charges.per_exception
  claim result.per_grant == settings.per_grant
  claim every count: Size {
    (count > result.max_per_owner) == (settings.max_per_owner is some(most) and count > most)
      and (count > result.max_bundles) == (settings.max_bundles is some(most) and count > most)
  }

  Policy {
    per_bundle: charges.per_bundle,
    per_grant: settings.per_grant,
    per_exception: charges.per_exception,
    max_per_owner: settings.max_per_owner else no_limit,
    max_bundles: settings.max_bundles else no_limit,
  }
}

pub fn Policy.total(self, bundles: Size, grants: Size, exceptions: Size) -> i128 {
  claim result == @per_bundle * bundles + @per_grant * grants + @per_exception * exceptions
  claim never panics

  i128(@per_bundle) * bundles + i128(@per_grant) * grants + i128(@per_exception) * exceptions
}

// What only breaks even isn't worth having, since fewer bundles and grants are easier to manage.
pub fn Policy.is_worth_a_bundle(self, exceptions_saved: Int, grants: Size) -> Bool {
  i128(@per_exception) * exceptions_saved > @total(1, grants, 0)
}

pub fn Policy.is_worth_a_grant(self, exceptions_saved: Int) -> Bool {
  @net_saving(exceptions_saved) > 0
}

// Returns what a grant saves, less what it costs.
pub fn Policy.net_saving(self, exceptions_saved: Int) -> i128 {
  i128(@per_exception) * exceptions_saved - @per_grant
}

// Returns whether an owner may have to go without a bundle that would save them an exception.
pub fn Policy.rations_grants(self) -> Bool { @per_grant > 0 or @max_per_owner < no_limit }

pub fn Policy.has_limits(self) -> Bool { @max_per_owner < no_limit or @max_bundles < no_limit }

pub fn Policy.without_limits(self) -> Policy {
  Policy { ..self, max_per_owner: no_limit, max_bundles: no_limit }
}

// Returns whether a bundle and a grant together cost less than an exception.
pub fn Policy.favors_exact_fit(self) -> Bool {
  claim result == (@per_bundle + @per_grant < @per_exception)

  @is_worth_a_bundle(1, 1)
}

expect Charges { per_bundle: 5, per_exception: 2 }.total(3, 4) == 23
expect Charges { per_bundle: Int.max_value(), per_exception: 1 }.total(4, 4) == i128(1) << 65
