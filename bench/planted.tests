test "without noise, the planted packs fit exactly" {
  planted = plant(Recipe { owners: 20, items: 50, packs: 6, noise: 0.0 }, 1)
  expect planted.charge(Charges { per_bundle: 1, per_exception: 1 }, each(Mode.all)) == 6
}

test "packs that overlap heavily are recovered exactly" {
  planted = plant(Recipe { owners: 300, items: 60, packs: 15, noise: 0.0 }, each(0..4))
  plan = bundles.find(planted.owners, Charges { per_bundle: 10, per_exception: 1 }, each(Mode.all))
  expect plan.total_charge == 150
  expect planted.packs.all(pack => plan.bundles.has(pack))
}

test "lenient mode recovers the packs of hundreds of owners through noise" {
  planted = plant(Recipe { owners: 500, items: 200, packs: 20, noise: 0.02 }, 1)
  charges = Charges { per_bundle: 10, per_exception: 1 }
  plan = bundles.find(planted.owners, charges, :lenient)
  expect plan.total_charge <= planted.charge(charges, :lenient)
  expect planted.packs.all(pack => plan.bundles.has(pack))
}

const noisy = Recipe { owners: 300, items: 120, packs: 12, noise: 0.02 }

test "within limits, a lenient plan costs at most 5% more than the planted one" {
  set_time_limit(120s)
  planted = plant(noisy, each(0..4))
  charges = Charges { per_bundle: 3, per_exception: 1 }
  settings =
    each(Settings { max_per_owner: 4 }, Settings { max_bundles: 12 }, Settings { per_grant: 1 })
  plan = bundles.find(planted.owners, charges, :lenient, settings)
  expect 100 * plan.total_charge <= 105 * planted.charge(charges, :lenient, settings)
}

test "with four bundles each, a strict plan costs less than the planted one" {
  planted = plant(noisy, each(0..4))
  charges = Charges { per_bundle: 10, per_exception: 1 }
  plan = bundles.find(planted.owners, charges, :strict, Settings { max_per_owner: 4 })
  expect plan.total_charge < planted.charge(charges, :strict)
}

// On these tables, the plan fills up with some packs in fragments and others missing.
test "a plan that's full too soon still recovers the packs" {
  planted = plant(noisy, each(539, 2204))
  charges = Charges { per_bundle: 3, per_exception: 1 }
  plan = bundles.find(planted.owners, charges, :lenient, Settings { max_bundles: 12 })
  expect plan.total_charge <= planted.charge(charges, :lenient)
}

// There's room for a bundle for each item, but not for each set.
test "an exact fit with little room takes a fraction of the grants of a bundle for each item" {
  planted = plant(Recipe { owners: 100, items: 60, packs: 6, noise: 0.02 }, 1)
  charges = Charges { per_bundle: 1, per_exception: 3 }
  settings = Settings { per_grant: 1, max_bundles: 60 }
  plan = bundles.find(planted.owners, charges, each(Mode.all), settings)
  expect plan.exception_count() == 0
  expect 4 * plan.grant_count() < planted.owners.values().sum(items => items.size)
}
