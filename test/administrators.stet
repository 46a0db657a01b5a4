// Times searches of small tables in which a few owners have very many items, in the built package.
import bundles { Charges, Settings }
import random
import ./tables { check_search, share_of, sparse_table }

const usual = Charges { per_bundle: 3, per_exception: 1 }

const rationed: List<Settings> = [
  Settings { per_grant: 1 },
  Settings { max_per_owner: 20 },
  Settings { max_per_owner: 150 },
  Settings { per_grant: 1, max_per_owner: 150, max_bundles: 300 },
]

// Draws a table of a few hundred owners, and puts one to three who have most items anywhere in it.
fn check_drawn_table(seed: Int, settings: Settings) {
  var rng = random.new(seed)
  owners = Size(rng.between(300, 500))
  var table = sparse_table(owners, owners * Size(rng.between(3, 5)), Size(rng.between(5, 12)))
  for _ in 0..rng.between(1, 3) {
    table[rng.below(owners)] = share_of(table, [100, 100, 95, 80][rng.below(4)])
  }

  no_bundles = table.values().sum(items => items.size)
  check_search("table {seed}, with {settings}", table, usual, no_bundles, settings, 30s)
}

pub fn check_one_administrator(time_with_a_limit: Duration) {
  var table = sparse_table(500, 1500)
  table[500] = share_of(table, 100)

  // Each plan may cost as much as a bundle for each of the 501 owners, with its grant.
  charged = Settings { per_grant: 1 }
  check_search("one has everything, and grants cost", table, usual, 501 * (3 + 1), charged, 10s)

  limited = Settings { max_per_owner: 100 }
  check_search(
    "one has everything, and 100 each",
    table,
    usual,
    501 * 3,
    limited,
    time_with_a_limit,
  )
}

fn main() {
  for seed in 0..8 { check_drawn_table(seed, rationed[seed % rationed.size]) }

  // This can take four times as long beside the other scripts. slow/alone.stet allows it only 10 s.
  check_one_administrator(30s)
}
