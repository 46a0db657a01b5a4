// `find` mends or replaces a poor proposal, which would hide a fault in the search. It would also
// void the promises about combinations, which only the search keeps. So these tests look at the
// proposal itself.
import bundles { Charges, Mode, Plan, Settings }
import random
import /src/baseline { parts_of }
import /src/draft { Draft }
import /src/found { found_from }
import /src/grid { Grid, grid_of }
import /src/search { first_draft, proposal_of }
import /src/terms { Policy }
import ./problems { Problem, crowded_problem, random_problem, tight_problem }

fn expect_to_stand(draft: Draft, grid: Grid<u8>, plan: Plan<Int, u8>) {
  expect plan.bundles == proposal_of(draft, grid).bundles
  expect plan.total_charge <= draft.charge()
}

// With limits there are two searches. Each one's proposal has to stand, and `find` returns one of
// them, or in lenient mode what it makes of the strict one that had no limits.
fn expect_proposal_to_stand(problem: Problem) {
  Problem { charges, mode, settings, .. } = problem
  owners = problem.owners()
  grid = grid_of(owners)
  policy = Policy.of(charges, settings)
  first = first_draft(grid.rows, grid.items.size, policy)
  draft = if mode is :strict { first.as_it_is() } else { first.for_lenient_mode(grid.items.size) }
  plan = problem.solve()
  if not policy.has_limits() { return expect_to_stand(draft, grid, plan) }

  own = found_from(first, owners, grid, policy, mode).plan
  expect_to_stand(draft, grid, own)
  if plan == own { return }

  expect plan.total_charge < own.total_charge
  unlimited = Problem { ..problem, settings: Settings { per_grant: settings.per_grant } }
  expect_proposal_to_stand(unlimited)
  if plan == unlimited.solve() { return }

  expect mode is :lenient
  start = first_draft(grid.rows, grid.items.size, Policy.of(charges, unlimited.settings))
  expect_to_stand(start.as_it_is().used_leniently(policy), grid, plan)
}

test "the search's proposal stands" (seed: u32, mode: Mode) {
  expect_proposal_to_stand(random_problem(seed, mode, each(6, 30), each(7, 24)))
}

test "the search's proposal stands in a crowded plan" (seed: u32, mode: Mode) {
  expect_proposal_to_stand(crowded_problem(seed, mode))
}

test "the search finds an exact fit by itself, if bundles cost less" (seed: u32, mode: Mode) {
  charges = Charges { per_bundle: each(1, 9), per_exception: 10 }
  expect_proposal_to_stand(Problem { ..random_problem(seed, mode, 20, 16), charges })
}

test "the search's proposal stands, whatever the settings" (seed: u32, mode: Mode) {
  expect_proposal_to_stand(random_problem(seed, mode, each(6, 30), each(7, 24)).with_settings(seed))
}

test "the search finds an exact fit by itself, even with little room" (seed: u32, mode: Mode) {
  expect_proposal_to_stand(tight_problem(seed, mode))
}

// The rules leave the search free to get worse. This records how well it does, so that it can't.
test "a hundred crowded plans cost no more than they used to" {
  mode = each(Mode.all)
  var total: i128 = 0
  for seed in 0..100 {
    total += crowded_problem(u32(seed), mode).solve().total_charge
  }

  expect total <= if mode is :strict { 6379 } else { 6045 }
}

test "a hundred crowded plans with settings cost no more than they used to" {
  set_time_limit(120s)
  mode = each(Mode.all)
  var total: i128 = 0
  for seed in 0..100 {
    total += crowded_problem(u32(seed), mode).with_settings(u32(seed)).solve().total_charge
  }

  expect total <= if mode is :strict { 27919 } else { 22443 }
}

// Returns 600 owners of three items out of 24, who also have nearly all of 16 more.
fn baseline_problem(mode: Mode) -> Problem {
  var rng = random.new(1)
  owned = List.filled_by(600, _ => {
    var mask: u64 = 0
    for _ in 0..3 { mask |= u64(1) << rng.below(24) }
    for item in 24..40 {
      if rng.chance(0.97) { mask |= u64(1) << item }
    }

    mask
  })

  Problem { owned, charges: Charges { per_bundle: 1, per_exception: 2 }, mode }
}

test "the search's proposal stands, and fits exactly, where a baseline is searched apart" {
  set_time_limit(120s)
  problem = baseline_problem(each(Mode.all))
  grid = grid_of(problem.owners())
  expect parts_of(grid.rows, grid.items.size) is not none
  expect_proposal_to_stand(problem)

  plan = problem.solve()
  problem.expect_sound(plan)
  expect plan.exception_count() == 0 and plan.bundles.size < 40
}
