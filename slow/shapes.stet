// Checks that no shape of table takes too much time or memory, whatever a bundle costs. It takes a
// few minutes: `stet build slow/shapes.stet -o tmp/shapes && tmp/shapes`.
import bundles { Charges }
import random
import /test/tables { check, table_of }

const size = 300

// The search can be slow over just a narrow range of charges, so they go up by a quarter at a time.
fn sweep(name: Str, items: Size, has: fn(Int, Int) -> Bool) {
  owners = table_of(size, items, has)
  var per_bundle: Size = 1, slowest = 0s
  while per_bundle < 1000 {
    start = Clock.monotonic()
    charges = Charges { per_bundle, per_exception: 2 }
    check("{name}, at {per_bundle} a bundle", owners, charges, per_bundle * size)
    slowest = max(slowest, Clock.monotonic() - start)
    per_bundle += 1 + per_bundle / 4
  }

  Console.print("{name}: at most {slowest.ms()} ms")
}

fn main() {
  var rng = random.new(1)
  sweep("no pattern", size, (_, _) => rng.chance(0.5))
  sweep("few items each", 2000, (_, _) => rng.chance(0.03))
  sweep("most items each", size, (_, _) => rng.chance(0.95))
  sweep("a long tail", 5000, (_, item) => rng.chance(3.0 / F64(item + 3)))
  sweep("everything but one item", size, (owner, item) => item != owner)
  sweep("nested sets", size, (owner, item) => item <= owner)
  sweep("overlapping neighbors", size, (owner, item) => (item - owner).abs() < 20)
  sweep("nothing shared", 100 * size, (owner, item) => item / 100 == owner)
  sweep("a shared core", 100 * (size + 1), (owner, item) => item < 100 or item / 100 == owner + 1)
}
