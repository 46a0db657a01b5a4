// Runs the built package on tables that are hard on a search with a charge per grant or a limit.
// Most ceilings are the charge for a bundle for each owner, with its grant.
import bundles { Charges, Settings }
import random
import /bench/planted { Recipe, plant }
import ./tables { check_search, table_of }

const size = 300
const usual = Charges { per_bundle: 3, per_exception: 1 }

fn main() {
  noisy = plant(Recipe { owners: size, items: 120, packs: 12, noise: 0.02 }, 1).owners
  exact_fit = Charges { per_bundle: 1, per_exception: 3 }
  check_search("an exact fit that pays for grants", noisy, exact_fit, 2 * size, Settings {
    per_grant: 1,
  })

  // Here there's only room for a bundle for half of the owners, so the plan may cost twice as much.
  check_search("the same, with little room", noisy, exact_fit, 4 * size, Settings {
    per_grant: 1,
    max_bundles: 150,
  })

  var rng = random.new(1)
  patternless = table_of(1000, 200, (_, _) => rng.chance(0.1))
  check_search("no pattern, and 20 bundles each", patternless, usual, 3 * 1000, Settings {
    max_per_owner: 20,
  })

  // These two tables have so much in common that they have to cost a third less than that.
  nested = table_of(size, size, (owner, item) => item <= owner)
  check_search("nested sets, and 100 bundles each", nested, usual, 2 * size, Settings {
    max_per_owner: 100,
  })

  nearly_all = table_of(size, size, (_, _) => rng.chance(0.95))
  check_search("most items, and 100 bundles each", nearly_all, usual, 2 * size, Settings {
    max_per_owner: 100,
  })

  // The plan has to be one bundle, and its two grants.
  two = table_of(2, 150_000, (_, _) => true)
  check_search("two owners of very many items", two, usual, 5, Settings {
    per_grant: 1,
    max_bundles: 150_000,
  })
}
