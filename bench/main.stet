// Times the package on tables that were made from known packs, and compares each plan's charge with
// the planted one's.
import bundles { Charges, Mode }
import ./planted { Recipe, plant }

fn measure(recipe: Recipe, charges: Charges) {
  Console.print("{recipe}, {charges}")
  planted = plant(recipe, 1)
  for mode in Mode.all {
    start = Clock.monotonic()
    plan = bundles.find(planted.owners, charges, mode)
    elapsed = Clock.monotonic() - start
    outcome = "{plan.bundles.size} bundles, charge {plan.total_charge}"
    Console.print(
      "  {mode.name}: {outcome} (planted {planted.charge(charges, mode)}), {elapsed.ms()} ms"
    )
  }
}

fn main() {
  balanced = Charges { per_bundle: 10, per_exception: 1 }
  exact_fit = Charges { per_bundle: 1, per_exception: 2 }
  measure(Recipe { owners: 300, items: 60, packs: 15, noise: 0.0 }, exact_fit)
  measure(Recipe { owners: 300, items: 60, packs: 15, noise: 0.03 }, balanced)
  measure(Recipe { owners: 100, items: 100, packs: 30, noise: 0.0 }, exact_fit)
  measure(Recipe { owners: 500, items: 200, packs: 20, noise: 0.02 }, balanced)
  measure(Recipe { owners: 500, items: 200, packs: 20, noise: 0.02 }, exact_fit)
  measure(Recipe { owners: 1000, items: 500, packs: 50, noise: 0.1 }, balanced)
  measure(Recipe { owners: 5000, items: 1000, packs: 50, noise: 0.01 }, balanced)

  // With this many packs and this much noise, there's hardly any pattern to find.
  measure(Recipe { owners: 1000, items: 200, packs: 1000, noise: 0.5 }, balanced)
}
