// Makes tables for the other tests, and checks plans for them by brute force. A set of items is a
// mask here.
import bundles { Charges, Limit, Mode, Plan, Settings }
import random

pub data Problem {
  owned: List<u64>,
  charges: Charges,
  mode: Mode,
  settings: Settings = Settings {},
}

fn random_packs(edit rng: random.Rng, count: Size, item_count: Int) -> List<u64> {
  List.filled_by(count, _ => rng.next() & rng.next() & ((u64(1) << item_count) - 1))
}

// Returns a mixture of the packs, with an item flipped here and there.
fn random_mixture(edit rng: random.Rng, packs: [u64], item_count: Int, noise: F64) -> u64 {
  var mask: u64 = 0
  for pack in packs {
    if rng.chance(0.5) { mask |= pack }
  }

  for item in 0..item_count {
    if rng.chance(noise) { mask ^= u64(1) << item }
  }

  mask
}

pub fn random_problem(seed: u32, mode: Mode, max_owners: Int, item_count: Int) -> Problem {
  var rng = random.new(seed)
  pack_count = rng.between(1, 6)
  packs = random_packs(edit rng, pack_count, item_count)
  noise = [0.0, 0.05, 0.15, 0.5][rng.below(4)]
  owner_count = rng.between(0, max_owners)
  Problem {
    owned: List.filled_by(owner_count, _ => random_mixture(edit rng, packs, item_count, noise)),
    charges: Charges { per_bundle: rng.below(9), per_exception: rng.below(4) },
    mode,
  }
}

// Returns a problem whose plan has about a dozen bundles, which overlap and overshoot. That's where
// the best combination is hard to find.
pub fn crowded_problem(seed: u32, mode: Mode) -> Problem {
  var rng = random.new(seed)
  item_count = rng.between(12, 24)
  pack_count = rng.between(5, 10)
  packs = random_packs(edit rng, pack_count, item_count)
  owner_count = rng.between(15, 40)
  Problem {
    owned: List.filled_by(owner_count, _ => random_mixture(edit rng, packs, item_count, 0.1)),
    charges: Charges { per_bundle: rng.between(3, 6), per_exception: 1 },
    mode,
  }
}

// Adds owners who need `count` more bundles, and share no item with anyone else.
pub fn Problem.with_bystanders(self, count: Size) -> Problem {
  var owned = copy @owned
  for at in 0..count {
    owned.grow_by(Size(@charges.per_bundle + 1), u64(1) << (63 - at))
  }

  Problem { ..self, owned }
}

fn random_limit(edit rng: random.Rng, most: Int) -> Limit? {
  if rng.chance(0.5) { none } else { rng.between(0, most) }
}

// Draws any mix of settings, and charges that favor an exact fit about a third of the time.
pub fn Problem.with_settings(self, seed: u32) -> Problem {
  var rng = random.new(Int(seed) + (1 << 32))
  per_bundle = rng.below(5)
  settings = Settings {
    per_grant: [0, 0, 1, 1, 2, 3][rng.below(6)],
    max_per_owner: random_limit(edit rng, 5),
    max_bundles: random_limit(edit rng, 12),
  }

  Problem { ..self, charges: Charges { per_bundle, per_exception: rng.below(7) }, settings }
}

// Returns a problem that needs an exact fit, pays for grants, and has room for a bundle for each
// item but seldom one for each set.
pub fn tight_problem(seed: u32, mode: Mode) -> Problem {
  var rng = random.new(Int(seed) + (1 << 32))
  item_count = rng.between(4, 10)
  per_bundle = rng.below(4)
  per_grant = rng.between(1, 3)
  Problem {
    ..random_problem(seed, mode, 60, item_count),
    charges: Charges { per_bundle, per_exception: per_bundle + per_grant + rng.between(1, 2) },
    settings: Settings { per_grant, max_bundles: item_count + rng.below(8) },
  }
}

pub fn mask_of(items: Set<u8>) -> u64 {
  var mask: u64 = 0
  for item in items { mask |= u64(1) << item }
  mask
}

pub fn Problem.owners(self) -> Map<Int, Set<u8>> {
  bits = List.filled_by(64, bit => u8(bit))
  var owners = Map<Int, Set<u8>>()
  for owner, mask in @owned {
    owners[owner] = Set.of(bits.filter(bit => ((mask >> bit) & 1) == 1))
  }

  owners
}

pub fn Problem.solve(self) -> Plan<Int, u8> { bundles.find(@owners(), @charges, @mode, @settings) }

pub fn Problem.charge(self, bundles: Int, grants: Int, exceptions: Int) -> i128 {
  i128(@charges.per_bundle) * bundles
    + i128(@settings.per_grant) * grants
    + i128(@charges.per_exception) * exceptions
}

pub fn Problem.allows(self, bundles: Int, per_owner: Int) -> Bool {
  bundles <= (@settings.max_bundles else bundles)
    and per_owner <= (@settings.max_per_owner else per_owner)
}

pub fn union_of(masks: [u64], picks: [Size]) -> u64 {
  var union: u64 = 0
  for pick in picks { union |= masks[pick] }
  union
}

pub fn Problem.expect_sound(self, plan: Plan<Int, u8>) {
  masks = plan.bundles.map(mask_of)
  var grants = 0, exceptions = 0
  for owner, owned in @owned {
    given = plan.assignments[owner]
    supplied = union_of(masks, given.bundles)
    expect mask_of(given.added) == (owned & ~supplied)
    expect mask_of(given.withheld) == (supplied & ~owned)
    expect @mode is :lenient or given.withheld.is_empty()
    expect @allows(masks.size, given.bundles.size)
    grants += given.bundles.size
    exceptions += (supplied ^ owned).count_ones()
  }

  expect plan.grant_count() == grants and plan.exception_count() == exceptions
  expect plan.total_charge == @charge(masks.size, grants, exceptions)
}

pub fn Problem.expect_everything_to_pay(self, plan: Plan<Int, u8>) {
  masks = plan.bundles.map(mask_of)
  for bundle in 0..masks.size {
    var grants = 0, saved = 0
    for owner, owned in @owned {
      picks = plan.assignments[owner].bundles
      if not picks.has(bundle) { continue }
      others = union_of(masks, picks.filter(pick => pick != bundle))
      saving = (others ^ owned).count_ones() - (union_of(masks, picks) ^ owned).count_ones()
      expect @charge(0, 0, saving) > @charge(0, 1, 0)
      grants += 1
      saved += saving
    }

    expect @charge(0, 0, saved) > @charge(1, grants, 0)
    expect plan.exceptions_saved_by(bundle) == saved
  }
}

// Returns the charge for these bundles, if each owner gets their cheapest combination.
pub fn Problem.cheapest_charge(self, masks: [u64]) -> i128 {
  @charge(masks.size, 0, 0) + @owned.sum(owned => {
    // For each union, the fewest grants that make it.
    var unions = Map<u64, Int>.of_pairs([(0, 0)])
    for mask in masks {
      if (mask & owned) == 0 or (@mode is :strict and (mask & ~owned) != 0) { continue }
      for entry in unions.entry_list() {
        edit fewest = unions.get_or_insert(entry.key | mask, entry.value + 1)
        fewest = min(fewest, entry.value + 1)
      }
    }

    unions.retain((_, grants) => @allows(0, grants))
    charges = unions.map((union, grants) => @charge(0, grants, (union ^ owned).count_ones()))
    charges.min() else panic("no bundles is allowed")
  })
}

// Returns whether an owner of this set is promised their cheapest combination of these bundles.
pub fn Problem.promises_cheapest(self, owned: u64, masks: [u64]) -> Bool {
  are_grants_free = @settings.per_grant == 0 and @settings.max_per_owner is none
  (@mode is :strict and are_grants_free) or masks.count(mask => (mask & owned) != 0) <= 12
}

pub fn Problem.promises_best_use(self, plan: Plan<Int, u8>) -> Bool {
  masks = plan.bundles.map(mask_of)
  @owned.all(owned => @promises_cheapest(owned, masks))
}

// Each owner has their cheapest combination, and no bundle could go even if its owners switched.
pub fn Problem.expect_best_use(self, plan: Plan<Int, u8>) {
  masks = plan.bundles.map(mask_of)
  expect @cheapest_charge(masks) == plan.total_charge
  for at in 0..masks.size {
    expect @cheapest_charge(masks[..at] + masks[at + 1..]) > plan.total_charge
  }
}
