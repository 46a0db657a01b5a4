part of obvious

import ./sums { same_sum }

spec fn is_as_cheap<Item: Key + Copy>(
  fit: Proposal<Item>,
  bundles: Int,
  grants: Int,
  policy: Policy,
) -> Bool {
  policy.per_bundle * fit.bundles.size + policy.per_grant * fit.grants()
    <= policy.per_bundle * bundles + policy.per_grant * grants
}

// These are the positions in `all` of just these items, in ascending order.
spec fn are_positions<Item: Key + Copy>(
  positions: [Size],
  all: Set<Item>,
  items: Set<Item>,
) -> Bool {
  positions.strictly_sorted((a, b) => a < b)
    and (every position in positions { position < all.size and items.has(all.keys()[position]) })
    and every position in 0..all.size {
      if items.has(all.keys()[position]) {
        any each in positions { each == position }
      }
    }
}

proof fn positions_tell_sets_apart<Item: Key + Copy>(
  all: Set<Item>,
  a: Set<Item>,
  in_a: [Size],
  b: Set<Item>,
  in_b: [Size],
) {
  require all.has_all(a), all.has_all(b), are_positions(in_a, all, a), are_positions(in_b, all, b)
  claim (in_a == in_b) == same_items(a, b)

  if same_items(a, b) { same_members_sorted(in_a, in_b, (x, y) => x < y) }
}

// The one pick is a bundle of just these items. If there are no items, there's no pick.
spec fn picks_just<Item: Key + Copy>(
  items: Set<Item>,
  picks: [Size],
  bundles: [Set<Item>],
) -> Bool {
  if items.is_empty() { return picks.size == 0 }
  picks.size == 1 and picks[0] < bundles.size and same_items(bundles[picks[0]], items)
}

// Each earlier set has a bundle, so a set that has none hasn't come up before.
proof fn unseen_set_is_new<Item: Key + Copy>(
  sets: [Set<Item>],
  at: Size,
  picks: [List<Size>],
  bundles: [Set<Item>],
) {
  require picks.size == at < sets.size, not sets[at].is_empty()
  require every earlier in 0..at { picks_just(sets[earlier], picks[earlier], bundles) }
  require every bundle in 0..bundles.size { not same_items(bundles[bundle], sets[at]) }
  claim is_new(sets, at)
}
