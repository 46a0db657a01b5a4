test "without noise, the planted packs fit exactly" {
  planted = plant(Recipe { owners: 20, items: 50, packs: 6, noise: 0.0 }, 1)
  expect planted.charge(Charges { per_bundle: 1, per_exception: 1 }, each(Mode.all)) == 6
}

test "packs that overlap heavily are recovered exactly" {
  planted = plant(Recipe { owners: 300, items: 60, packs: 15, noise: 0.0 }, each(0..4))
  plan = bundles.find(planted.owners, Charges { per_bundle: 10, per_exception: 1 }, each(Mode.all))
  expect plan.total_charge == 150
  expect planted.packs.all(pack => plan.bundles.has(pack))
}
