// Times searches of tables with a baseline, which is a pack that nearly everyone has, against the
// same tables without it.
import bundles { Charges, Mode, Settings }
import random
import /bench/planted { Recipe, plant }
import ./plans { fail_unless }

pub data Terms { per_bundle: Size, mode: Mode, settings: Settings = Settings {} }

pub data Baseline { items: Size = 100, chance: F64 = 0.99 }

fn Terms.search(self, table: Map<Int, Set<Int>>) -> (Duration, i128) {
  start = Clock.monotonic()
  plan =
    bundles.find(table, Charges { per_bundle: @per_bundle, per_exception: 1 }, @mode, @settings)
  (Clock.monotonic() - start, plan.total_charge)
}

// `reference_total` is what a search comes to if it takes no shortcut for the baseline, as when
// `least_rows` in src/baseline.stet is raised past the table's size. The shortcuts may cost 5%
// more.
pub fn check_baseline(
  owners: Size,
  seed: Int,
  baseline: Baseline,
  terms: Terms,
  reference_total: Int,
) {
  var table = copy plant(Recipe { owners, items: 1000, packs: 50, noise: 0.01 }, seed).owners
  (without, _) = terms.search(table)

  var rng = random.new(seed + 1)
  for _, edit items in table {
    for item in 1000..1000 + baseline.items {
      if not rng.chance(1.0 - baseline.chance) { items.add(item) }
    }
  }

  (elapsed, total) = terms.search(table)
  name = "{owners} owners, {baseline}, {terms}"
  Console.print("{name}: {without.ms()} ms without, and {elapsed.ms()} ms with, for {total}")
  fail_unless(name, "it took {elapsed}, against {without}", elapsed <= without * 3)
  fail_unless(name, "the total is {total}", 100 * total <= 105 * reference_total)
}

// Draws the size of the baseline, the charge and the mode, with more or less noise.
pub fn check_drawn_baseline(seed: Size) {
  var rng = random.new(seed)
  baseline = Baseline {
    items: Size(rng.between(40, 120)),
    chance: [0.985, 0.99, 0.995, 0.998][seed],
  }

  terms = Terms {
    per_bundle: Size(rng.between(3, 20)),
    mode: if rng.chance(0.5) { :strict } else { :lenient },
  }

  reference_totals = [4019, 2210, 3995, 3787]
  check_baseline(2000, seed, baseline, terms, reference_totals[seed])
}

// slow/baselines.stet has the cases that take longer.
fn main() {
  for seed in 2..4 { check_drawn_baseline(seed) }
  check_baseline(2000, 1, Baseline {}, Terms { per_bundle: 10, mode: :strict }, 3406)
  check_baseline(2000, 1, Baseline {}, Terms { per_bundle: 10, mode: :lenient }, 2130)
}
