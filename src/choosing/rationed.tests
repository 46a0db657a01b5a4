import random
import ../letters { bits_of, words_of }

// Returns the bundles that an owner ends up with, who starts from the `previous` picks.
fn chosen(items: Str, words: [Str], previous: [Size], policy: Policy, mode: Mode) -> List<Text> {
  owned = bits_of(items)
  bundles = words.map(word => bits_of(word))
  chooser = RationedChooser { items: owned, bundles, policy, mode }
  options =
    List.filled_by(bundles.size, at => Size(at)).filter(at => chooser.could_use(bundles[at]))
  words_of(chooser.choose(previous, options).picks.map(pick => bundles[pick]))
}

const charged = Policy { per_bundle: 0, per_grant: 1, per_exception: 1 }
const one_each = Policy { per_bundle: 0, per_exception: 1, max_per_owner: 1 }

test "a bundle that only breaks even isn't picked, or kept" {
  previous = List.filled_by(each(0..=2), at => Size(at))
  expect chosen("abcd", ["abc", "cd"], previous, charged, each(Mode.all)) == ["abc"]
}

test "one bundle takes the place of two, to save a grant" {
  expect chosen("abcd", ["ab", "cd", "abcd"], [0, 1], charged, each(Mode.all)) == ["abcd"]
}

test "an owner at the limit swaps a bundle for a better one that the mode allows" {
  words: List<Str> = ["ab", "cde", "abcdez"]
  expect chosen("abcde", words, [0], one_each, :strict) == ["cde"]
  expect chosen("abcde", words, [0], one_each, :lenient) == ["abcdez"]
}

test "no combination within the limit beats the thorough choice" (seed: u32, mode: Mode) {
  var rng = random.new(seed)
  wanted = (rng.next() | rng.next()) & 0xffff
  masks =
    List.filled_by(12, _ => rng.next() & rng.next() & (wanted | (rng.next() & rng.next())) & 0xffff)
  policy = Policy {
    per_bundle: 0,
    per_grant: each(0, 1, 3),
    per_exception: 2,
    max_per_owner: each(0, 2, 3, 12),
  }

  var lowest = Int.max_value()
  for combination in 0..4096 {
    var supplied: u64 = 0, grants = 0
    for at, mask in masks {
      if ((combination >> at) & 1) == 1 { (supplied, grants) = (supplied | mask, grants + 1) }
    }

    if grants > policy.max_per_owner or (mode is :strict and (supplied & ~wanted) != 0) { continue }
    lowest = min(lowest, policy.per_grant * grants + 2 * (supplied ^ wanted).count_ones())
  }

  items = BitSet.of_words([wanted])
  bundles = masks.map(mask => BitSet.of_words([mask]))
  choice = RationedChooser { items, bundles, policy, mode }.choose_thoroughly([], [])
  expect choice.charge(policy) == lowest and choice.picks.size <= policy.max_per_owner
  expect choice.savings.all(saving => 2 * saving > policy.per_grant)
}
