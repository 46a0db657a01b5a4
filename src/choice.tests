import random
import ./letters { bits_of }

fn bundles_of(words: [Str]) -> List<BitSet> { words.map(word => bits_of(word)) }

test "strict mode picks what fits, and credits a bundle with what only it supplies" {
  choice = choose_strictly(bits_of("abcde"), bundles_of(["abc", "", "cd", "dez"]))
  expect choice.picks == [0, 2] and choice.savings == [2, 1] and choice.exceptions == 1
}

test "two bundles that overshoot in the same way can pay together, though neither does alone" {
  choice = choose_leniently(bits_of("abcd"), bundles_of(["abxyz", "cdxyz"]), [], 4)
  expect choice.picks == [0, 1] and choice.exceptions == 3
}

test "a search with no tries keeps the previous picks" {
  expect choose_leniently(bits_of("abc"), bundles_of(["abcx"]), [0], 0).picks == [0]
}

test "an owner gets one large bundle in place of its parts" {
  items = bits_of("abcd")
  bundles = bundles_of(["ab", "abcd", "cd"])
  expect needed_picks(items, bundles, [0, 1, 2]) == [1]
}

test "with enough tries, no combination beats the lenient choice" (seed: u32) {
  var rng = random.new(seed)
  wanted = rng.next() & 0xffff
  masks = List.filled_by(8, _ => rng.next() & rng.next() & 0xffff)

  var fewest = wanted.count_ones()
  for combination in 0..256 {
    var supplied: u64 = 0
    for at, mask in masks {
      if ((combination >> at) & 1) == 1 { supplied |= mask }
    }

    fewest = min(fewest, (supplied ^ wanted).count_ones())
  }

  items = BitSet.of_words([wanted])
  bundles = masks.map(mask => BitSet.of_words([mask]))
  choice = choose_leniently(items, bundles, [rng.below(8)], 256)
  expect choice.exceptions == fewest
  expect Choice.of(items, bundles, needed_picks(items, bundles, choice.picks)).exceptions == fewest
}
