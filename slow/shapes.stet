// Checks that no shape of table takes too much time or memory, whatever the charges and limits.
// It takes over half an hour: `stet build slow/shapes.stet -o tmp/shapes && tmp/shapes`.
import bundles { Charges, Settings }
import random
import /test/tables { check_search, table_of }

const size = 300

// The search can be slow over just a narrow range of charges, so they go up by a quarter at a time.
fn sweep(name: Str, items: Size, has: fn(Int, Int) -> Bool) {
  owners = table_of(size, items, has)
  var per_bundle: Size = 1, slowest = 0s
  while per_bundle < 1000 {
    start = Clock.monotonic()
    charges = Charges { per_bundle, per_exception: 2 }
    check_search("{name}, at {per_bundle} a bundle", owners, charges, per_bundle * size)
    slowest = max(slowest, Clock.monotonic() - start)
    per_bundle += 1 + per_bundle / 4
  }

  Console.print(
    "{name}: at most {slowest.ms()} ms, or {slowest_with_settings(name, owners).ms()} ms with settings"
  )
}

const all_settings: List<Settings> = [
  Settings { per_grant: 1 },
  Settings { max_per_owner: 1 },
  Settings { max_per_owner: 4 },
  Settings { max_per_owner: 60 },
  Settings { max_bundles: 12 },
  Settings { max_bundles: 200 },
  Settings { per_grant: 1, max_per_owner: 8, max_bundles: 100 },
]

fn slowest_with_settings(name: Str, owners: Map<Int, Set<Int>>) -> Duration {
  no_bundles = 3 * owners.values().sum(items => items.size)
  var slowest = 0s
  for settings in all_settings {
    for per_bundle in [1, 9, 60, 300] {
      start = Clock.monotonic()
      charges = Charges { per_bundle: Size(per_bundle), per_exception: 3 }
      check_search(
        "{name}, at {per_bundle} a bundle, with {settings}",
        owners,
        charges,
        no_bundles,
        settings,
      )
      slowest = max(slowest, Clock.monotonic() - start)
    }
  }

  slowest
}

fn main() {
  var rng = random.new(1)
  sweep("no pattern", size, (_, _) => rng.chance(0.5))
  sweep("few items each", 2000, (_, _) => rng.chance(0.03))
  sweep("most items each", size, (_, _) => rng.chance(0.95))
  sweep("a long tail", 5000, (_, item) => rng.chance(3.0 / F64(item + 3)))
  sweep("everything but one item", size, (owner, item) => item != owner)
  sweep("nested sets", size, (owner, item) => item <= owner)
  sweep("overlapping neighbors", size, (owner, item) => (item - owner).abs() < 20)
  sweep("nothing shared", 100 * size, (owner, item) => item / 100 == owner)
  sweep("a shared core", 100 * (size + 1), (owner, item) => item < 100 or item / 100 == owner + 1)
}
