// Checks runs of updates against the rules' words, by brute force. A set of items is a mask here.
import bundles { Charge, Charges, Limit, Mode, Plan, Settings }
import random
import ./problems { Problem, crowded_problem, mask_of, random_problem, tight_problem, union_of }

fn masks_given(plan: Plan<Int, u8>, owner: Int) -> List<u64> {
  plan.assignments[owner].bundles.map(at => mask_of(plan.bundles[at]))
}

// Returns nothing, or someone's set, or one that's near it, or a mixture of two.
fn Problem.random_set(self, edit rng: random.Rng) -> u64 {
  if @owned.is_empty() { return rng.next() & 0xff }
  one = @owned[rng.below(@owned.size)]
  other = @owned[rng.below(@owned.size)]
  stray = u64(1) << rng.below(26)
  [0, one, one ^ stray, one | other, one & other, one & (rng.next() | rng.next())][rng.below(6)]
}

// Returns the plan's bundles that would pay even if this owner weren't there.
fn Problem.paying_without(self, plan: Plan<Int, u8>, absent: Int) -> List<u64> {
  plan.bundles.map(mask_of).filter(mask => {
    var grants = 0, saved = 0
    for owner, owned in @owned {
      if owner == absent or not masks_given(plan, owner).has(mask) { continue }
      var rest: u64 = 0
      for other in masks_given(plan, owner) {
        if other != mask { rest |= other }
      }

      grants += 1
      saved += (rest ^ owned).count_ones() - ((rest | mask) ^ owned).count_ones()
    }

    @charge(0, 0, saved) > @charge(1, grants, 0)
  })
}

// Nothing is made or handed out, and nothing is taken away without cause.
fn Problem.expect_little_change(self, before: Plan<Int, u8>, after: Plan<Int, u8>, changed: Int) {
  masks = after.bundles.map(mask_of)
  expect masks == before.bundles.map(mask_of).filter(mask => masks.has(mask))

  safe = @paying_without(before, changed)
  if @mode is :strict or safe.size == before.bundles.size {
    expect safe.all(mask => masks.has(mask))
  }

  for owner in 0..@owned.size {
    if owner == changed { continue }
    had = masks_given(before, owner)
    left = had.filter(mask => masks.has(mask))
    expect masks_given(after, owner).all(mask => had.has(mask))
    if @mode is :strict or left == had { expect masks_given(after, owner) == left }
  }
}

// Returns what the owner's cheapest combination costs, or none where that isn't promised.
fn Problem.promised_charge(self, plan: Plan<Int, u8>, owner: Int) -> i128? {
  masks = plan.bundles.map(mask_of)
  if not @promises_cheapest(@owned[owner], masks) { return none }
  Problem { ..self, owned: [@owned[owner]] }.cheapest_charge(masks) - @charge(masks.size, 0, 0)
}

fn Problem.charge_for(self, plan: Plan<Int, u8>, owner: Int) -> i128 {
  given = plan.assignments.get(owner) else return 0
  @charge(0, given.bundles.size, given.added.size + given.withheld.size)
}

// Returns the total without one bundle, if this owner chose again and the others kept what's left.
fn Problem.charge_without(self, plan: Plan<Int, u8>, removed: Size, changed: Int) -> i128 {
  masks = plan.bundles.map(mask_of)
  var total = Problem { ..self, owned: [@owned[changed]] }.cheapest_charge(
    masks[..removed] + masks[removed + 1..]
  )
  for owner, owned in @owned {
    if owner == changed { continue }
    left = plan.assignments[owner].bundles.filter(at => at != removed)
    total += @charge(0, left.size, (union_of(masks, left) ^ owned).count_ones())
  }

  total
}

fn Problem.update(self, plan: Plan<Int, u8>, owner: Int) -> Plan<Int, u8> {
  plan.updated(owner, @owners()[owner], @charges, @mode, @settings)
}

// An owner of over 64 items is updated by way of two indexes. Items that no bundle holds mustn't
// matter.
fn Problem.expect_the_same_with_many_items(
  self,
  before: Plan<Int, u8>,
  after: Plan<Int, u8>,
  owner: Int,
) {
  strays = Set.of(List.filled_by(65, at => u8(64 + at)))
  wide = before.updated(owner, @owners()[owner].union(strays), @charges, @mode, @settings)
  expect wide.bundles == after.bundles
    and wide.total_charge == after.total_charge + @charge(0, 0, 65)
}

// Makes a plan, and checks one update after another. Returns how many of them dropped a bundle.
fn expect_updates_to_keep_every_rule(take problem: Problem, seed: u32) -> ignorable Int {
  var rng = random.new(Int(seed) + (1 << 33)), plan = problem.solve(), drops = 0
  for _ in 0..12 {
    owned = problem.random_set(edit rng)
    owner = if rng.chance(0.2) { problem.owned.size } else { rng.between(0, problem.owned.size) }
    if owner == problem.owned.size {
      problem.owned.push(owned)
    } else {
      problem.owned[owner] = owned
    }

    updated = problem.update(plan, owner)
    expect updated.assignments.keys() == problem.owners().keys()
    expect updated.assignments.all((_, given) => given.bundles.is_sorted())
    problem.expect_sound(updated)
    problem.expect_everything_to_pay(updated)
    problem.expect_little_change(plan, updated, owner)
    expect "{problem.update(updated, owner)}" == "{updated}"
    if updated != plan {
      problem.expect_the_same_with_many_items(plan, updated, owner)
    }

    // An owner who's given the set that they had keeps their bundles, even if others are cheaper.
    if updated != plan and problem.promised_charge(updated, owner) is some(lowest) {
      expect problem.charge_for(updated, owner) == lowest

      // No removal lowers the total. For a bundle that the owner doesn't have, paying says so.
      for bundle in updated.assignments[owner].bundles {
        expect problem.charge_without(updated, bundle, owner) >= updated.total_charge
      }
    }

    // Dropping bundles never costs more than keeping them would have.
    if updated != plan and problem.promised_charge(plan, owner) is some(lowest) {
      expect updated.total_charge <= plan.total_charge - problem.charge_for(plan, owner) + lowest
    }

    if updated.bundles.size < plan.bundles.size { drops += 1 }
    plan = updated
  }

  drops
}

test "updates keep every rule" (seed: u32, mode: Mode) {
  problem = random_problem(seed, mode, each(6, 20), 16)
  expect_updates_to_keep_every_rule(problem, seed)
  expect_updates_to_keep_every_rule(problem.with_settings(seed), seed)
}

// Few updates need the owner to choose again, so a few generated ones aren't enough.
test "thousands of updates keep every rule, and hundreds of them drop a bundle" {
  set_time_limit(120s)
  mode = each(Mode.all)
  var drops = 0
  for seed in 0..200 {
    crowded = crowded_problem(u32(seed), mode)
    for problem in [crowded, crowded.with_settings(u32(seed)), tight_problem(u32(seed), mode)] {
      drops += expect_updates_to_keep_every_rule(problem, u32(seed))
    }
  }

  expect drops >= 200
}

// In plans of about a bundle for each owner, most bundles hang on one owner's choice.
test "thousands of updates to small plans keep every rule" {
  set_time_limit(120s)
  mode = each(Mode.all)
  for seed in 0..300 {
    var rng = random.new(seed)
    problem = Problem {
      owned: List.filled_by(Size(rng.between(3, 14)), _ => rng.next() & rng.next() & 0x3ff),
      charges: Charges { per_bundle: rng.between(2, 8), per_exception: rng.between(2, 4) },
      mode,
      settings: Settings { per_grant: rng.below(2), max_per_owner: Limit.of(rng.between(-3, 3)) },
    }

    expect_updates_to_keep_every_rule(problem, u32(seed))
  }
}

test "updates keep every rule, with the largest charges and limits too" {
  set_time_limit(120s)
  most = Int.max_value()
  amounts: List<Charge> = [0, 1, most / 3, most]
  charges = Charges { per_bundle: each(amounts), per_exception: each(amounts) }
  settings = Settings { per_grant: each(amounts), max_per_owner: most, max_bundles: most }
  problem = Problem { ..random_problem(3, each(Mode.all), 20, 6), charges, settings }
  expect_updates_to_keep_every_rule(problem, 3)
}
