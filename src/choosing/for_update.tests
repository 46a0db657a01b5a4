import random
import ../letters { letters }

const free_grants = Policy { per_bundle: 0, per_exception: 1 }

fn positions(count: Size) -> List<Size> { List.filled_by(count, at => Size(at)) }

fn items_of(mask: u64) -> Set<Size> { Set.of(BitSet.of_words([mask]).list()) }

test "only the bundles on offer are picked, and only if the mode allows them" {
  bundles = [letters("abc"), letters("abcx"), letters("ab")]
  expect cheapest_picks(letters("abc"), bundles, [0, 1, 2], [], free_grants, :lenient) == [0]
  expect cheapest_picks(letters("abc"), bundles, [1], [], free_grants, :lenient) == [1]
  expect cheapest_picks(letters("abc"), bundles, [1], [], free_grants, :strict).is_empty()
}

test "the previous picks stand, unless others are cheaper" {
  bundles = [letters("abcd"), letters("ab"), letters("cd")]
  mode = each(Mode.all)
  expect cheapest_picks(letters("abcde"), bundles, [0, 1, 2], [1, 2], free_grants, mode) == [1, 2]

  charged = Policy { per_bundle: 0, per_grant: 1, per_exception: 1 }
  expect cheapest_picks(letters("abcde"), bundles, [0, 1, 2], [1, 2], charged, mode) == [0]
}

test "no combination of 12 bundles is cheaper, whatever was picked before" (seed: u32, mode: Mode) {
  var rng = random.new(seed)
  wanted = (rng.next() | rng.next()) & 0xffff
  masks =
    List.filled_by(12, _ => rng.next() & rng.next() & (wanted | (rng.next() & rng.next())) & 0xffff)
  policy = Policy {
    per_bundle: 0,
    per_grant: each(0, 3),
    per_exception: 2,
    max_per_owner: each(0, 2, Int.max_value()),
  }

  // The charge for each combination, or none if it isn't allowed.
  charges = List.filled_by(4096, combination => {
    var supplied: u64 = 0
    for at, mask in masks {
      if ((combination >> at) & 1) == 1 { supplied |= mask }
    }

    grants = u64(combination).count_ones()
    if grants > policy.max_per_owner or (mode is :strict and (supplied & ~wanted) != 0) {
      return none
    }

    some(policy.per_grant * grants + 2 * (supplied ^ wanted).count_ones())
  })

  previous = positions(12).filter(_ => rng.chance(0.3))
  picks =
    cheapest_picks(items_of(wanted), masks.map(items_of), positions(12), previous, policy, mode)
  expect charges[picks.sum(pick => 1 << pick)] == charges.filter_map(charge => charge).min()
}

test "in strict mode, an owner is supplied with all that any number of bundles can" (seed: u32) {
  var rng = random.new(seed)
  items = items_of(rng.next() | rng.next())
  bundles = List.filled_by(200, _ => items_of(rng.next() & rng.next() & rng.next() & rng.next()))
  picks = cheapest_picks(items, bundles, positions(200), [0, 1, 2], free_grants, :strict)
  expect Set.of(picks.flat_map(pick => bundles[pick].keys()))
    == Set.of(bundles.filter(bundle => items.has_all(bundle)).flat_map(bundle => bundle.keys()))
}

// Choosing these one at a time took seconds.
test "an owner can pick thousands of bundles" {
  all = positions(5000)
  bundles = all.map(item => Set.of([item]))
  expect cheapest_picks(Set.of(all), bundles, all, [], free_grants, each(Mode.all)) == all
}

// Dropping these one at a time took seconds.
test "an owner can give up thousands of bundles" {
  all = positions(5000)
  bundles = all.map(item => Set<Size>.of([item, 5000 + item, 10_000 + item]))
  expect cheapest_picks(Set.of(all), bundles, all, all, free_grants, :lenient).is_empty()
}
