// Runs the built package on hundreds of owners, in shapes that are hard on the search.
import bundles { Charges }
import random

const size = 300

fn check(name: Str, most: Int, has: fn(Int, Int) -> Bool) {
  numbers = List.filled_by(size, number => Int(number))
  owners = Map.of(numbers, owner => (owner, Set.of(numbers.filter(item => has(owner, item)))))

  // Lenient mode runs the strict search too.
  plan = bundles.find(owners, Charges { per_bundle: 10, per_exception: 1 }, :lenient)
  if plan.total_charge > most {
    panic("{name}: the charge is {plan.total_charge}, over {most}")
  }
}

fn main() {
  var rng = random.new(1)
  check("no pattern", 10 * size, (_, _) => rng.chance(0.5))
  check("everything but one item", 10 + size, (owner, item) => item != owner)

  // A bundle for every sixth owner costs 10, and leaves 1 + 2 + 3 + 2 + 1 exceptions between them.
  // The plan has to come within a tenth of that.
  check("nested sets", size / 6 * 19 * 11 / 10, (owner, item) => item <= owner)
}
