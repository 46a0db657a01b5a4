import random
import ../letters { bits_of, words_of }
import ./choice { Choice }

// Returns the bundles that an owner ends up with, who starts from these picks.
fn improved(items: Str, words: [Str], picks: [Size], policy: Policy) -> List<Text> {
  bundles = words.map(word => bits_of(word))
  var chooser = WideChooser.new(bits_of(items), bundles.map(bundle => bundle.list()), picks, policy)
  chooser.improve()
  words_of(chooser.picks.map(pick => bundles[pick]))
}

const charged = Policy { per_bundle: 0, per_grant: 1, per_exception: 1 }

test "one bundle takes the place of two, to save a grant" {
  expect improved("abcd", ["ab", "cd", "abcd"], [0, 1], charged) == ["abcd"]
}

test "picks stand if another combination only ties with them" {
  expect improved("abcd", ["ab", "cd", "ac", "bd"], [2, 3], charged) == ["ac", "bd"]
}

test "an owner at the limit swaps their weakest pick for a better one" {
  two_each = Policy { per_bundle: 0, per_exception: 1, max_per_owner: 2 }
  expect improved("abcdefghi", ["abc", "de", "fghiz"], [0, 1], two_each) == ["abc", "fghiz"]
}

test "every pick pays, no other would, and the savings match a recount" (seed: u32) {
  var rng = random.new(seed)
  wanted = BitSet.of_words([rng.next() | rng.next()])
  bundles = List.filled_by(40, _ => BitSet.of_words([rng.next() & rng.next() & rng.next()]))
  policy = Policy {
    per_bundle: 0,
    per_grant: each(0, 3),
    per_exception: 2,
    max_per_owner: each(0, 3, 40),
  }

  start = List.filled_by(40, at => Size(at)).filter(_ => rng.chance(0.1))
  var chooser = WideChooser.new(wanted, bundles.map(bundle => bundle.list()), start, policy)
  chooser.improve()

  choice = Choice.of(wanted, bundles, chooser.picks)
  expect choice.savings == chooser.picks.map(pick => chooser.savings[pick])
  expect choice.exceptions == wanted.count() - chooser.saved
  expect choice.savings.all(saving => 2 * saving > policy.per_grant)
  expect choice.picks.size == policy.max_per_owner
    or bundles.all(bundle => 2 * choice.exceptions_saved_by(bundle) <= policy.per_grant)
  expect choice.picks.size <= policy.max_per_owner
  expect start.size > policy.max_per_owner
    or choice.charge(policy) <= Choice.of(wanted, bundles, start).charge(policy)
}

test "topping up takes what saves the most first, until nothing pays or there's no room" {
  words: List<Str> = ["ab", "bcde", "efg", "hi"]
  bundles = words.map(word => bits_of(word).list())
  max_per_owner = each(0..=4)
  var chooser =
    WideChooser.new(bits_of("abcdefghi"), bundles, [], Policy { ..charged, max_per_owner })
  chooser.top_up()
  best_first: List<Size> = [1, 2, 3]
  expect chooser.picks == best_first.first_items(max_per_owner)
}

test "where grants are free and all options fit, a pick goes just if that costs little enough" (
  seed: u32,
) {
  var rng = random.new(seed)
  masks = List.filled_by(30, _ => rng.next() & rng.next() & rng.next() & rng.next())
  options = masks.map(mask => BitSet.of_words([mask]).list())
  var chooser = WideChooser.new(BitSet.of_words([~u64(0)]), options, [], Policy {
    per_bundle: 0,
    per_exception: 1,
  })

  chooser.improve()
  for pick in 0..masks.size {
    if not chooser.picks.has(pick) { continue }
    var others: u64 = 0
    for at, items in chooser.options {
      if at != pick and not items.is_empty() { others |= masks[at] }
    }

    (lost, allowance) = ((masks[pick] & ~others).count_ones(), rng.between(1, 3))
    (charge, picks) = (chooser.charge(), chooser.picks.sorted())
    expect chooser.try_without(pick, allowance) == (lost < allowance)
    if lost < allowance {
      expect chooser.charge() == charge + lost and not chooser.picks.has(pick)
    } else {
      expect chooser.charge() == charge and chooser.picks.sorted() == picks
    }
  }
}
