// Checks plans against the spec's words by brute force. A set of items is a mask here, and nothing
// of the package's is called but `find`.
import bundles { Charges, Mode }
import ./problems { Problem, crowded_problem, mask_of, random_problem }

test "a plan gives each owner their set, and is charged for what it uses" (seed: u32, mode: Mode) {
  problem = random_problem(seed, mode, 20, 40)
  plan = problem.solve()
  var exceptions = 0
  for owner, owned in problem.owned {
    assignment = plan.assignments[owner]
    var supplied: u64 = 0
    for at in assignment.bundles { supplied |= mask_of(plan.bundles[at]) }

    expect ((supplied | mask_of(assignment.added)) & ~mask_of(assignment.withheld)) == owned
    expect mode is :lenient or (supplied & ~owned) == 0
    expect assignment.bundles.is_sorted()
    exceptions += (supplied ^ owned).count_ones()
  }

  Charges { per_bundle, per_exception } = problem.charges
  expect plan.total_charge == per_bundle * plan.bundles.size + per_exception * exceptions
}

test "removing a bundle costs more, even if its owners switch to others" (seed: u32, mode: Mode) {
  problem = random_problem(seed, mode, 12, 12)
  problem.expect_best_use(problem.solve())
}

test "a crowded plan makes the best use of its bundles" (seed: u32, mode: Mode) {
  problem = crowded_problem(seed, mode)
  plan = problem.solve()
  if problem.promises_best_use(plan) { problem.expect_best_use(plan) }
}

// Only about one crowded table in 25 needs more than a greedy choice, so a few generated ones
// aren't enough. These include some that do at the limit of 12 bundles.
test "hundreds of lenient plans, of up to 12 bundles, make the best use of them" {
  set_time_limit(120s)
  var at_the_limit = 0
  for seed in 0..400 {
    problem = crowded_problem(u32(seed), :lenient)
    plan = problem.solve()
    if plan.bundles.size <= 12 { problem.expect_best_use(plan) }
    if plan.bundles.size == 12 { at_the_limit += 1 }
  }

  expect at_the_limit >= 10
}

// An owner can only use the bundles that hold some of their items, so the others mustn't matter.
test "lenient plans make the best use of their bundles, however many only concern other owners" {
  set_time_limit(120s)
  var checked = 0
  for seed in 0..150 {
    problem = crowded_problem(u32(seed), :lenient).with_bystanders(12)
    plan = problem.solve()
    if not problem.promises_best_use(plan) { continue }
    problem.expect_best_use(plan)
    checked += 1
  }

  expect checked >= 100
}

// Past a dozen bundles for one owner, nothing is promised. This records that it still works.
test "lenient plans of 13 to 16 overlapping bundles make the best use of them" {
  set_time_limit(120s)
  var checked = 0
  for seed in 0..400 {
    problem = crowded_problem(u32(seed), :lenient)
    plan = problem.solve()
    if not (13 <= plan.bundles.size <= 16) { continue }
    problem.expect_best_use(plan)
    checked += 1
  }

  expect checked >= 30
}

test "nobody gets a bundle that saves them nothing" (seed: u32, mode: Mode) {
  problem = random_problem(seed, mode, 20, 20)
  plan = problem.solve()
  for owner, owned in problem.owned {
    assignment = plan.assignments[owner]
    for left_out in assignment.bundles {
      var rest: u64 = 0
      for at in assignment.bundles {
        if at != left_out { rest |= mask_of(plan.bundles[at]) }
      }

      expect (rest ^ owned).count_ones() > assignment.added.size + assignment.withheld.size
    }
  }
}

test "a plan never costs more than an obvious one" (seed: u32, mode: Mode) {
  problem = random_problem(seed, mode, each(6, 30), each(7, 24))
  Charges { per_bundle, per_exception } = problem.charges
  var all_items: u64 = 0
  for owned in problem.owned { all_items |= owned }

  charge = problem.solve().total_charge
  expect charge <= per_exception * problem.owned.sum(owned => owned.count_ones())
  expect charge <= per_bundle * Set.of(problem.owned).count(owned => owned != 0)
  expect charge <= per_bundle * all_items.count_ones()
}

test "a bundle that costs less than an exception gives an exact fit" (seed: u32, mode: Mode) {
  per_bundle = each(0, 1, 9, Int.max_value() - 1)
  problem = Problem {
    ..random_problem(seed, mode, 20, 16),
    charges: Charges { per_bundle, per_exception: per_bundle + 1 },
  }

  expect problem.solve().assignments
    .all((_, given) => given.added.is_empty() and given.withheld.is_empty())
}

test "lenient mode never costs more than strict" (seed: u32) {
  strict = random_problem(seed, :strict, 30, 16)
  expect Problem { ..strict, mode: :lenient }.solve().total_charge <= strict.solve().total_charge
}

test "the same table gives the same plan, down to its order" (seed: u32, mode: Mode) {
  problem = random_problem(seed, mode, 20, 20)
  expect "{problem.solve()}" == "{problem.solve()}"
}

// Tries every way to add up to `room` of the masks below `limit` to the chosen bundles.
fn Problem.optimum(self, chosen: [u64], limit: u64, room: Size) -> i128 {
  var lowest = @cheapest_charge(chosen)
  if room == 0 { return lowest }
  for mask in 1..limit {
    lowest = min(lowest, @optimum(chosen + [mask], mask, room - 1))
  }

  lowest
}

// A local search can't promise the optimum. This records how close it comes, so that it stays
// there.
test "most plans for four items are the cheapest there is" {
  mode = each(Mode.all)
  var optimal = 0
  for seed in 0..100 {
    problem = Problem {
      ..random_problem(u32(seed), mode, 12, 4),
      charges: Charges { per_bundle: 1 + seed % 4, per_exception: 1 },
    }

    // More than four bundles can't help, since one for each item leaves no exceptions.
    excess = problem.solve().total_charge - problem.optimum([], 16, 4)
    expect 0 <= excess <= 1
    if excess == 0 { optimal += 1 }
  }

  expect optimal >= if mode is :strict { 100 } else { 96 }
}
