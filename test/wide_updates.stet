// Times updates in which the owner has very many items, to plans of several shapes for 5,000
// owners.
import bundles { Charges, Mode, Plan, Settings }
import ./plans { bundle_each, exact_plan, fail_unless, timed }
import ./tables { share_of, sparse_table }

const owners = 5000

// Gives the first owner one share of the items after another.
fn change_about(
  shape: Str,
  take plan: Plan<Int, Int>,
  table: Map<Int, Set<Int>>,
  charges: Charges,
  settings: Settings,
  mode: Mode,
) {
  for percent in [95, 100, 80, 50, 100, 0] {
    items = share_of(table, percent)
    name = "{shape}, {mode.name}, {percent}% of the items, with {settings}"
    plan = timed(name, 1s, () => plan.updated(0, items, charges, mode, settings))
  }
}

pub fn with_a_bundle_each(items: Size, items_each: Size, settings: Settings, mode: Mode) {
  table = sparse_table(owners, items, items_each)
  charges = Charges { per_bundle: 3, per_exception: 1 }
  plan = bundle_each(table, charges, settings)
  change_about("{items_each} of {items} items each", plan, table, charges, settings, mode)
}

fn with_a_bundle_per_item(mode: Mode) {
  table = sparse_table(owners, 20_000)
  all = share_of(table, 100)
  picks = table.map(
    (_, items) => items.map(item => Size(all.position(item) else panic("it's there"))).sorted()
  )
  charges = Charges { per_bundle: 1, per_exception: 2 }
  plan = exact_plan(all.map(item => Set.of([item])), picks, charges, Settings {})
  change_about("a bundle per item", plan, table, charges, Settings {}, mode)
}

// The first two owners have every bundle, and no bundle pays without both of them. Each bundle
// overlaps the next.
fn with_bundles_that_need_them(settings: Settings, mode: Mode) {
  var table = Map<Int, Set<Int>>()
  for team in 0..owners {
    table[team] = Set.of(List.filled_by(12, at => 10 * team + at))
  }

  all = List.filled_by(owners, team => Size(team))
  charges = Charges { per_bundle: 24, per_exception: 1 }
  plan = exact_plan(table.values(), [all, all] + all.map(team => [team]), charges, settings)
  change_about("bundles that need the owner", plan, table, charges, settings, mode)
}

// Each group of five items, abcde, has the bundles ab, ace and bd. The first owner is alone in
// having every bd, until they're given everything. Then ab does nearly as well.
fn with_bundles_to_replace(settings: Settings, mode: Mode) {
  groups = owners / 2
  var bundles = List<Set<Int>>(), picks: List<List<Size>> = [[]]
  for group in 0..groups {
    for items in [[0, 1][..], [0, 2, 4][..], [1, 3][..]] {
      if items[1] == 3 { picks[0].push(bundles.size) } else { picks.push([bundles.size]) }
      bundles.push(Set.of(items.map(item => 5 * group + item)))
    }
  }

  charges = Charges { per_bundle: 5, per_exception: 4 }
  plan = exact_plan(bundles, picks, charges, settings)
  everything = Set.of(List.filled_by(5 * groups, item => Int(item)))
  name = "bundles to replace, {mode.name}, with {settings}"
  changed = timed(name, 1s, () => plan.updated(0, everything, charges, mode, settings))
  fail_unless(
    name,
    "the total is {changed.total_charge}",
    changed.total_charge == groups * (14 + 4 * settings.per_grant),
  )
}

pub const all_settings: List<Settings> = [
  Settings {},
  Settings { per_grant: 1 },
  Settings { max_per_owner: 5 },
  Settings { max_per_owner: 1000 },
]

fn main() {
  for mode in Mode.all {
    for settings in all_settings {
      with_a_bundle_each(10_000, 10, settings, mode)
      with_a_bundle_each(50_000, 20, settings, mode)
      if settings.max_per_owner is not none { continue }
      with_bundles_that_need_them(settings, mode)
      with_bundles_to_replace(settings, mode)
    }

    with_a_bundle_per_item(mode)
  }
}
