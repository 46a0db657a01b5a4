// Checks plans that have a charge per grant or a limit against the rules' words, by brute force. A
// set of items is a mask here, and nothing of the package's is called but `find`.
import bundles { Mode, Plan }
import ./problems { Problem, mask_of, random_problem }

fn Problem.charge(self, bundles: Int, grants: Int, exceptions: Int) -> Int {
  @charges.per_bundle * bundles + @settings.per_grant * grants + @charges.per_exception * exceptions
}

fn Problem.allows(self, bundles: Int, per_owner: Int) -> Bool {
  bundles <= (@settings.max_bundles else bundles)
    and per_owner <= (@settings.max_per_owner else per_owner)
}

fn union_of(masks: [u64], picks: [Size]) -> u64 {
  var union: u64 = 0
  for pick in picks { union |= masks[pick] }
  union
}

fn Problem.expect_sound(self, plan: Plan<Int, u8>) {
  masks = plan.bundles.map(mask_of)
  var grants = 0, exceptions = 0
  for owner, owned in @owned {
    given = plan.assignments[owner]
    supplied = union_of(masks, given.bundles)
    expect mask_of(given.added) == (owned & ~supplied)
    expect mask_of(given.withheld) == (supplied & ~owned)
    expect @mode is :lenient or given.withheld.is_empty()
    expect @allows(masks.size, given.bundles.size)
    grants += given.bundles.size
    exceptions += (supplied ^ owned).count_ones()
  }

  expect plan.grant_count() == grants and plan.exception_count() == exceptions
  expect plan.total_charge == @charge(masks.size, grants, exceptions)
}

fn Problem.expect_everything_to_pay(self, plan: Plan<Int, u8>) {
  masks = plan.bundles.map(mask_of)
  for bundle in 0..masks.size {
    var grants = 0, saved = 0
    for owner, owned in @owned {
      picks = plan.assignments[owner].bundles
      if not picks.has(bundle) { continue }
      others = union_of(masks, picks.filter(pick => pick != bundle))
      saving = (others ^ owned).count_ones() - (union_of(masks, picks) ^ owned).count_ones()
      expect @charge(0, 0, saving) > @charge(0, 1, 0)
      grants += 1
      saved += saving
    }

    expect @charge(0, 0, saved) > @charge(1, grants, 0)
    expect plan.exceptions_saved_by(bundle) == saved
  }
}

fn Problem.expect_to_rival_obvious_plans(self, plan: Plan<Int, u8>) {
  sets = @owned.filter(owned => owned != 0)
  sizes = sets.map(owned => Int(owned.count_ones()))
  expect plan.total_charge <= @charge(0, 0, sizes.sum())

  items = union_of(sets, List.filled_by(sets.size, at => at)).count_ones()
  fits: List<(Int, Int, Int)> = [
    (Set.of(sets).size, sets.size, 1),
    (items, sizes.sum(), sizes.max() else 0),
  ]
  for (bundles, grants, per_owner) in fits {
    if not @allows(bundles, per_owner) { continue }
    expect plan.total_charge <= @charge(bundles, grants, 0)
    expect @charge(1, 1, 0) >= @charge(0, 0, 1) or plan.exception_count() == 0
  }
}

// Checks the plans of both modes.
fn Problem.expect_every_rule(self) {
  var totals = List<i128>()
  for mode in Mode.all {
    problem = Problem { ..self, mode }
    plan = problem.solve()
    problem.expect_sound(plan)
    problem.expect_everything_to_pay(plan)
    problem.expect_to_rival_obvious_plans(plan)
    totals.push(plan.total_charge)
  }

  [strict, lenient] = totals else panic("there are two modes")
  expect lenient <= strict
}

test "a plan keeps every rule, whatever the settings" (seed: u32) {
  random_problem(seed, :strict, each(6, 20), each(5, 16)).with_settings(seed).expect_every_rule()
}
