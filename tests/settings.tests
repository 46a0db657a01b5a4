// Checks plans that have a charge per grant or a limit against the rules' words, by brute force. A
// set of items is a mask here, and nothing of the package's is called but `find`.
import bundles { Charge, Charges, Limit, Mode, Plan, Settings }
import ./problems { Problem, crowded_problem, mask_of, random_problem, tight_problem, union_of }

fn Problem.expect_to_rival_obvious_plans(self, plan: Plan<Int, u8>) {
  sets = @owned.filter(owned => owned != 0)
  sizes = sets.map(owned => Int(owned.count_ones()))
  expect plan.total_charge <= @charge(0, 0, sizes.sum())

  items = union_of(sets, List.filled_by(sets.size, at => at)).count_ones()
  fits: List<(Int, Int, Int)> = [
    (Set.of(sets).size, sets.size, 1),
    (items, sizes.sum(), sizes.max() else 0),
  ]
  for (bundles, grants, per_owner) in fits {
    if not @allows(bundles, per_owner) { continue }
    expect plan.total_charge <= @charge(bundles, grants, 0)
    expect @charge(1, 1, 0) >= @charge(0, 0, 1) or plan.exception_count() == 0
  }
}

// Checks the plans of both modes.
fn Problem.expect_every_rule(self) {
  var totals = List<i128>()
  for mode in Mode.all {
    problem = Problem { ..self, mode }
    plan = problem.solve()
    problem.expect_sound(plan)
    problem.expect_everything_to_pay(plan)
    problem.expect_to_rival_obvious_plans(plan)
    if problem.promises_best_use(plan) { problem.expect_best_use(plan) }
    totals.push(plan.total_charge)
  }

  [strict, lenient] = totals else panic("there are two modes")
  expect lenient <= strict
}

test "a plan keeps every rule, whatever the settings" (seed: u32) {
  random_problem(seed, :strict, each(6, 20), each(5, 16)).with_settings(seed).expect_every_rule()
}

// Few tables need the search's last steps, so a few generated ones aren't enough.
test "a thousand small plans keep every rule" {
  set_time_limit(120s)
  for seed in 0..1000 {
    random_problem(u32(seed), :strict, 12, 5 + seed % 4)
      .with_settings(u32(seed))
      .expect_every_rule()
  }
}

test "a crowded plan keeps every rule" (seed: u32) {
  set_time_limit(120s)
  crowded_problem(seed, :strict).with_settings(seed).expect_every_rule()
}

test "hundreds of exact fits with little room keep every rule" {
  set_time_limit(120s)
  for seed in 0..200 { tight_problem(u32(seed), :strict).expect_every_rule() }
}

test "a plan keeps every rule, with the largest charges and limits too" {
  set_time_limit(120s)
  most = Int.max_value()
  amounts: List<Charge> = [0, 1, most / 3, most - 1, most]
  charges = Charges { per_bundle: each(amounts), per_exception: each(amounts) }
  per_grant = each(amounts)
  limits: List<Limit> = [2, 6, most - 1, most]
  for seed in 0..4 {
    settings = Settings { per_grant, max_per_owner: limits[3 - seed], max_bundles: limits[seed] }
    Problem { ..random_problem(u32(seed), :strict, 20, 6), charges, settings }.expect_every_rule()
  }
}

// Sets limits that the plan without any only just keeps, alone and together.
fn Problem.expect_kept_limits_to_cost_nothing(self) {
  per_grant = @settings.per_grant
  unlimited = Problem { ..self, settings: Settings { per_grant } }.solve()
  max_bundles = unlimited.bundles.size
  max_per_owner = unlimited.assignments.map((_, given) => given.bundles.size).max() else 0
  for settings in [
    Settings { per_grant, max_bundles },
    Settings { per_grant, max_per_owner },
    Settings { per_grant, max_per_owner, max_bundles },
  ] {
    limited = Problem { ..self, settings }
    expect limited.solve().total_charge <= unlimited.total_charge
    limited.expect_every_rule()
  }
}

test "limits that a plan already keeps don't raise its total" (seed: u32, mode: Mode) {
  random_problem(seed, mode, 12, each(5, 12))
    .with_settings(seed)
    .expect_kept_limits_to_cost_nothing()
}

// The search seldom needs to pass a limit on its way, so a few generated tables aren't enough.
test "limits that hundreds of plans already keep don't raise their totals" {
  set_time_limit(120s)
  mode = each(Mode.all)
  for seed in 0..150 {
    random_problem(u32(seed), mode, 12, 5 + seed % 6)
      .with_settings(u32(seed))
      .expect_kept_limits_to_cost_nothing()
  }

  for seed in 0..30 {
    tight_problem(u32(seed), mode).expect_kept_limits_to_cost_nothing()
  }
}
