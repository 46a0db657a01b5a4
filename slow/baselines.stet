// Times the searches of tables with a baseline that are too long for test/baselines.stet. It takes
// about ten minutes: `stet build slow/baselines.stet -o tmp/baselines && tmp/baselines`.
import bundles { Settings }
import /test/baselines { Baseline, Terms, check_baseline, check_drawn_baseline }

const five_each = Terms { per_bundle: 3, mode: :lenient, settings: Settings { max_per_owner: 5 } }

fn main() {
  for seed in 0..2 { check_drawn_baseline(seed) }
  check_baseline(2000, 1, Baseline {}, five_each, 1966)
  check_baseline(5000, 1, Baseline {}, Terms { per_bundle: 10, mode: :strict }, 5439)
  check_baseline(5000, 1, Baseline {}, Terms { per_bundle: 10, mode: :lenient }, 4743)
  check_baseline(5000, 1, Baseline {}, five_each, 4301)
}
