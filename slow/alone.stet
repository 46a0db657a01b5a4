// Times the cases that need a machine that isn't busy with the other scripts:
// `stet build slow/alone.stet -o tmp/alone && tmp/alone`.
import bundles { Mode }
import /test/administrators { check_one_administrator }
import /test/wide_updates { all_settings, with_a_bundle_each }

fn main() {
  check_one_administrator(10s)

  // The owner has about 86,000 items.
  for mode in Mode.all {
    for settings in all_settings { with_a_bundle_each(100_000, 40, settings, mode) }
  }
}
