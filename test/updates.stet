// Times updates to plans for thousands of owners, in the built package.
import bundles { Assignment, Charges, Mode, Plan, Settings }
import /bench/planted { Recipe, plant }
import ./plans { bundle_each, fail_unless, timed }
import ./tables { share_of, sparse_table }

fn add_a_hundred(owners: Size, mode: Mode) {
  name = "100 more on top of {owners}, {mode.name}"
  table = plant(Recipe { owners: owners + 100, items: 500, packs: 40, noise: 0.03 }, 1).owners
  charges = Charges { per_bundle: 20, per_exception: 1 }
  settings = Settings { max_per_owner: 4 }
  first = bundles.find(table.filter((owner, _) => owner < owners), charges, mode, settings)
  last = timed(name, 10s, () => {
    var plan = first
    for owner in owners..table.size {
      plan = plan.updated(owner, table[owner], charges, mode, settings)
    }

    plan
  })

  fail_unless(name, "an owner is missing", last.assignments.keys() == table.keys())
  check_that_others_stay(name, first, last)
}

fn check_that_others_stay(name: Str, first: Plan<Int, Int>, last: Plan<Int, Int>) {
  fail_unless(name, "the bundles changed", last.bundles == first.bundles)
  fail_unless(
    name,
    "an owner changed",
    first.assignments.all((owner, given) => last.assignments[owner] == given),
  )
}

const usual = Charges { per_bundle: 3, per_exception: 1 }
const charged = Settings { per_grant: 1 }

// Adds an owner of all the items, and one of 80%. The `reference_totals` are what those come to if
// a WideChooser never takes over, as when the limits in src/choosing/width.stet are lifted. Handing
// over may cost 5% more.
fn add_an_administrator(
  table: Map<Int, Set<Int>>,
  plan: Plan<Int, Int>,
  mode: Mode,
  reference_totals: [Int; 2],
) {
  for at, percent in [100, 80] {
    name = "an owner of {percent}% on top of {table.size}, {mode.name}"
    items = share_of(table, percent)
    joined = timed(name, 1s, () => plan.updated(-1, items, usual, mode, charged))
    total = joined.total_charge
    fail_unless(name, "the total is {total}", 100 * total <= 105 * reference_totals[at])
    check_that_others_stay(name, plan, joined)
  }
}

fn add_administrators() {
  table = sparse_table(3000, 7000)
  plan = bundles.find(table, usual, :strict, charged)
  fail_unless(
    "3000 owners",
    "the plan isn't a bundle each",
    plan.bundles.size == 3000 and plan.total_charge == 3000 * (3 + 1),
  )
  add_an_administrator(table, plan, :strict, [13_395, 15_368])

  larger = sparse_table(5000, 10_000)
  add_an_administrator(larger, bundle_each(larger, usual, charged), :strict, [21_976, 24_726])
  add_an_administrator(larger, bundle_each(larger, usual, charged), :lenient, [21_976, 22_772])
}

// Each team has a bundle of three items, and the first two owners have every bundle. The bundles
// only just pay, so they all go when one of those two leaves.
fn drop_every_bundle(teams: Size, mode: Mode) {
  name = "dropping {teams} bundles, {mode.name}"
  all = List.filled_by(teams, team => Size(team))
  charges = Charges { per_bundle: Size(3 * (5000 / teams + 1) + 1), per_exception: 1 }
  var plan = Plan<Int, Int> {
    bundles: all.map(team => Set.of(List.filled_by(3, item => 3 * team + item))),
    assignments: Map(),
    total_charge: charges.total(teams, 0),
  }

  for owner in 0..5002 {
    picks = all.filter(team => owner < 2 or team == owner % teams)
    plan.assignments[owner] = Assignment { bundles: picks, added: Set(), withheld: Set() }
  }

  left = timed(name, 1s, () => plan.updated(0, Set(), charges, mode))
  fail_unless(name, "a bundle was kept", left.bundles.is_empty())
  fail_unless(name, "the total is wrong", left.total_charge == 3 * (teams + 5000))

  // Here the owner would keep every bundle, in lenient mode, but each saves too little.
  fewer = Set.of(all.flat_map(team => plan.bundles[team].keys()[1..]))
  changed = timed("{name}, less a third", 1s, () => plan.updated(0, fewer, charges, mode))
  fail_unless(name, "a bundle was kept", changed.bundles.is_empty())
}

fn main() {
  for mode in Mode.all {
    add_a_hundred(2000, mode)
    drop_every_bundle(1000, mode)
  }

  add_a_hundred(5000, :strict)
  add_administrators()
}
