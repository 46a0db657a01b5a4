// Times updates of an owner of about 86,000 items. They need a machine that isn't busy with the
// other scripts: `stet build slow/widest_updates.stet -o tmp/widest && tmp/widest`.
import bundles { Mode }
import /test/wide_updates { all_settings, with_a_bundle_each }

fn main() {
  for mode in Mode.all {
    for settings in all_settings { with_a_bundle_each(100_000, 40, settings, mode) }
  }
}
