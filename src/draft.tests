import ./letters { bits_of, rows_of, words_of }

const policy = Policy { per_bundle: 3, per_exception: 1 }

test "a change that doesn't help is undone" {
  rows = rows_of(["abc", "abcd"])
  var draft = Draft.new(rows, policy, each(Mode.all))
  expect draft.attempt((edit trial) => { trial.add(bits_of("abc")) })
  expect not draft.attempt((edit trial) => trial.put(0, bits_of("ab")))
  expect words_of(draft.bundles) == ["abc"] and draft.charge() == 4
}

test "a better bundle pushes out the one that it makes needless" {
  rows = rows_of(["abc", "abcd"])
  var draft = Draft.new(rows, policy, each(Mode.all))
  draft.add(bits_of("ab"))
  expect draft.attempt((edit trial) => { trial.add(bits_of("abc")) })
  expect words_of(draft.bundles) == ["abc"]
}

fn bits(mask: u8) -> BitSet { BitSet.of_words([mask]) }

fn Draft.count_exceptions(self, without: Size?) -> Int {
  var count = 0
  for at, row in @rows {
    for item in 0..8 {
      is_supplied = @choices[at].picks.any(slot => slot != without and @bundles[slot].has(item))
      if is_supplied != row.items.has(item) { count += row.weight }
    }
  }

  count
}

test "the running totals match a recount" (owned: [u8; 6], changes: List<(u8, u8)>, mode: Mode) {
  rows = List.filled_by(6, at => Row { items: bits(owned[at]), weight: at + 1 })
  var draft = Draft.new(rows, policy, mode)
  for (place, mask) in changes {
    slot = place % 5
    if slot < draft.bundles.size { draft.put(slot, bits(mask)) } else { draft.add(bits(mask)) }

    expect draft.exceptions == draft.count_exceptions(none)
    for other, saving in draft.savings {
      expect saving == draft.count_exceptions(other) - draft.exceptions
    }

    // The next choice relies on this one having every bundle that fits.
    for at, row in rows {
      for other in draft.slots() {
        expect draft.choices[at].picks.has(other) or not row.items.has_all(draft.bundles[other])
      }
    }
  }
}

test "where grants are rationed, the charge matches a recount" (
  owned: [u8; 6],
  changes: List<(u8, u8)>,
  mode: Mode,
) {
  rows = List.filled_by(6, at => Row { items: bits(owned[at]), weight: at + 1 })
  rationed = Policy { ..policy, per_grant: each(0, 1), max_per_owner: each(1, 2, 9) }
  var draft = Draft.new(rows, rationed, mode)
  for (place, mask) in changes {
    slot = place % 7
    if slot < draft.bundles.size { draft.put(slot, bits(mask)) } else { draft.add(bits(mask)) }

    var grants = 0
    for at, choice in draft.choices {
      expect choice.picks.size <= rationed.max_per_owner
      expect mode is :lenient
        or choice.picks.all(pick => rows[at].items.has_all(draft.bundles[pick]))
      grants += rows[at].weight * choice.picks.size
    }

    expect draft.charge()
      == 3 * draft.slots().size + rationed.per_grant * grants + draft.count_exceptions(none)
  }
}

test "at the limit, a new bundle pushes out the weakest" {
  rows = rows_of(["abcd", "stuvw", "efghij"])
  var draft = Draft.new(rows, Policy { ..policy, max_bundles: 2 }, each(Mode.all))
  for row in rows {
    expect draft.attempt((edit trial) => { trial.add(row.items) })
  }

  expect words_of(draft.bundles) == ["efghij", "stuvw"]
}

test "only a constrained search takes a sample, and it takes the same one each time" {
  all = List.filled_by(1000, at => at)
  expect Draft.new([], Policy { ..policy, max_bundles: 1 }, :strict).sample_of(all) == all

  draft = Draft.new(
    [],
    each(Policy { ..policy, per_grant: 1 }, Policy { ..policy, max_bundles: 0 }),
    :strict,
  )
  expect Set.of(draft.sample_of(all)).size == 400 and draft.sample_of(all) == draft.sample_of(all)
}

// Finishes a lenient draft, and returns each row's exceptions and the bundles that remain. The
// draft is padded to `size` bundles, with ones that other owners need.
fn finished(owned: [Str], bundles: [Str], size: Size) -> (List<Size>, List<Text>) {
  padding = List.filled_by(size - bundles.size, at => BitSet.of([26 + at]))
  rows = rows_of(owned) + padding.map(items => Row { items, weight: 4 })
  var draft = Draft.new(rows, policy, :lenient)
  for bundle in padding + bundles.map(word => bits_of(word)) { draft.add(bundle) }
  draft.finish()
  (
    draft.choices[..owned.size].map(choice => choice.exceptions),
    words_of(draft.bundles[padding.size..]),
  )
}

// "abxyz" and "cdxyz" only suit "abcd" together, which a greedy choice doesn't see.
test "finishing finds a combination that the greedy choice missed" {
  (exceptions, _) = finished(["abcd", "abxyz", "cdxyz"], ["abxyz", "cdxyz"], each(2..=20))
  expect exceptions == [3, 0, 0]
}

test "finishing removes a bundle whose owners can switch to another, however many there are" {
  (_, bundles) = finished(["pqrs", "pqrst"], ["pqrs", "pqrst"], each(2..=20))
  expect bundles.size == 1
}

test "a draft that loses a bundle in finishing gets the best combinations too" {
  bundles = ["abxyz", "cdxyz", "pqrs", "pqrst"]
  (exceptions, _) = finished(["abcd", "abxyz", "cdxyz", "pqrs", "pqrst"], bundles, 13)
  expect exceptions[0] == 3
}

test "finishing removes a bundle whose owners can only switch to a combination" {
  owned = ["abcd", "abxyz", "abxyz", "cdxyz", "cdxyz"]
  (_, bundles) = finished(owned, ["abcd", "abxyz", "cdxyz"], each(3..=20))
  expect bundles == ["abxyz", "cdxyz"]
}

// "abxyz" is worth keeping while it makes a pair with "cdxyz", which is looked at after it.
test "removing one bundle can make an earlier one replaceable" {
  rows = rows_of(["abcd", "abcd", "abxyz", "abxyz", "cdxyz"])
    + ["abxyzq", "cdxyzr"].map(word => Row { items: bits_of(word), weight: 4 })
  var draft = Draft.new(rows, policy, :lenient)
  for word in ["abxyz", "cdxyz", "abxyzq", "cdxyzr"] { draft.add(bits_of(word)) }
  for row in 0..rows.size { draft.choose_again(row, draft.choices[row].picks) }
  expect draft.choices[0].picks == [0, 1]

  draft.finish()
  expect words_of(draft.bundles) == ["abqxyz", "cdrxyz"]
}

test "a bundle is slow to change if one of its owners could use hundreds of others" {
  own = List.filled_by(300, at => BitSet.of([2 * at, 2 * at + 1]))
  everything = BitSet.of(List.filled_by(600, at => at))
  rows = (own + [everything]).map(items => Row { items, weight: 1 })
  per_grant = each(0, 1)
  var draft = Draft.new(rows, Policy { ..policy, per_grant }, :strict)
  for bundle in [everything] + own { draft.add(bundle) }
  expect draft.slow_slots().list() == if per_grant == 0 { List<Size>() } else { [0] }
}
