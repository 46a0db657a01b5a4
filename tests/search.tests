// `find` mends or replaces a poor proposal, which would hide a fault in the search. It would also
// void the promises about combinations, which only the search keeps. So these tests look at the
// proposal itself.
import bundles { Charges, Mode }
import /src/grid { grid_of }
import /src/search { lenient_draft, proposal_of, strict_draft }
import /src/terms { Policy }
import ./problems { Problem, crowded_problem, random_problem, tight_problem }

fn expect_proposal_to_stand(problem: Problem) {
  grid = grid_of(problem.owners())
  strict = strict_draft(grid.rows, grid.items.size, Policy.of(problem.charges, problem.settings))
  draft = if problem.mode is :strict { strict } else { lenient_draft(strict, grid.items.size) }
  plan = problem.solve()
  expect plan.bundles == proposal_of(draft, grid).bundles
  expect plan.total_charge <= draft.charge()
}

test "the search's proposal stands" (seed: u32, mode: Mode) {
  expect_proposal_to_stand(random_problem(seed, mode, each(6, 30), each(7, 24)))
}

test "the search's proposal stands in a crowded plan" (seed: u32, mode: Mode) {
  expect_proposal_to_stand(crowded_problem(seed, mode))
}

test "the search finds an exact fit by itself, if bundles cost less" (seed: u32, mode: Mode) {
  charges = Charges { per_bundle: each(1, 9), per_exception: 10 }
  expect_proposal_to_stand(Problem { ..random_problem(seed, mode, 20, 16), charges })
}

test "the search's proposal stands, whatever the settings" (seed: u32, mode: Mode) {
  expect_proposal_to_stand(random_problem(seed, mode, each(6, 30), each(7, 24)).with_settings(seed))
}

test "the search finds an exact fit by itself, even with little room" (seed: u32, mode: Mode) {
  expect_proposal_to_stand(tight_problem(seed, mode))
}

// The rules leave the search free to get worse. This records how well it does, so that it can't.
test "a hundred crowded plans cost no more than they used to" {
  mode = each(Mode.all)
  var total: i128 = 0
  for seed in 0..100 {
    total += crowded_problem(u32(seed), mode).solve().total_charge
  }

  expect total <= if mode is :strict { 6379 } else { 6045 }
}

test "a hundred crowded plans with settings cost no more than they used to" {
  set_time_limit(120s)
  mode = each(Mode.all)
  var total: i128 = 0
  for seed in 0..100 {
    total += crowded_problem(u32(seed), mode).with_settings(u32(seed)).solve().total_charge
  }

  expect total <= if mode is :strict { 27919 } else { 22443 }
}
