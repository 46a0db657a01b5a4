test "without noise, the planted packs fit exactly" {
  planted = plant(Recipe { owners: 20, items: 50, packs: 6, noise: 0.0 }, 1)
  expect planted.charge(Charges { per_bundle: 1, per_exception: 1 }, each(Mode.all)) == 6
}
