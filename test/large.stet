// Runs the built package on hundreds of owners, in shapes that are hard on the search. Most
// ceilings are the charge for a bundle for each different set.
import bundles { Charges }
import random
import ./tables { check_search, table_of }

const size = 300
const usual = Charges { per_bundle: 10, per_exception: 1 }

fn main() {
  var rng = random.new(1)
  patternless = table_of(size, size, (_, _) => rng.chance(0.5))
  check_search("no pattern", patternless, usual, 10 * size)

  // One bundle of everything leaves each owner one exception.
  all_but_one = table_of(size, size, (owner, item) => item != owner)
  check_search("everything but one item", all_but_one, usual, 10 + size)

  // A bundle for every sixth owner costs 10, and leaves 1 + 2 + 3 + 2 + 1 exceptions between them.
  // The plan has to come within a tenth of that.
  nested = table_of(size, size, (owner, item) => item <= owner)
  check_search("nested sets", nested, usual, size / 6 * 19 * 11 / 10)

  check_search("two owners of very many items", table_of(2, 150_000, (_, _) => true), usual, 10)

  shared_core = table_of(1000, 5005, (owner, item) => item < 5 or item / 5 == owner + 1)
  check_search("a shared core", shared_core, Charges { per_bundle: 3, per_exception: 1 }, 3 * 1000)

  exact_fit = Charges { per_bundle: 1, per_exception: 2 }
  check_search("everything but one item, exactly", all_but_one, exact_fit, size)

  dear_bundles = Charges { per_bundle: 60, per_exception: 1 }
  check_search("no pattern, and dear bundles", patternless, dear_bundles, 60 * size)
}
