import random
import ../bits { union }
import ../letters { bits_of }
import ./choice { needed_picks }

fn bundles_of(words: [Str]) -> List<BitSet> { words.map(word => bits_of(word)) }

test "strict mode picks what fits, and credits a bundle with what only it supplies" {
  choice = choose_strictly(bits_of("abcde"), bundles_of(["abc", "", "cd", "dez"]), [3, 2, 1, 0])
  expect choice.picks == [0, 2] and choice.savings == [2, 1] and choice.exceptions == 1
}

test "two bundles that overshoot in the same way can pay together, though neither does alone" {
  choice = choose_thoroughly(bits_of("abcd"), bundles_of(["abxyz", "cdxyz"]), [])
  expect choice.picks == [0, 1] and choice.exceptions == 3
}

test "the greedy choice keeps previous picks that help, and replaces one that hurts" {
  bundles = bundles_of(["abxyz", "cdxyz", "euvw", "efgq"])
  expect choose_greedily(bits_of("abcdefg"), bundles, [0, 1, 2]).picks == [0, 1, 3]
}

test "previous picks that only hurt together are dropped together" {
  bundles = bundles_of(["abx", "cdx", "abcd"])
  expect choose_greedily(bits_of("abcd"), bundles, [0, 1, 2]).picks == [2]
}

test "no combination beats the thorough choice" (seed: u32) {
  var rng = random.new(seed)
  wanted = rng.next() & 0xffff
  masks = List.filled_by(8, _ => rng.next() & rng.next() & 0xffff)

  var fewest = wanted.count_ones()
  for combination in 0..256 {
    var supplied: u64 = 0
    for at, mask in masks {
      if ((combination >> at) & 1) == 1 { supplied |= mask }
    }

    fewest = min(fewest, (supplied ^ wanted).count_ones())
  }

  items = BitSet.of_words([wanted])
  bundles = masks.map(mask => BitSet.of_words([mask]))
  choice = choose_thoroughly(items, bundles, fitting(items, bundles, [0, 1, 2, 3, 4, 5, 6, 7]))
  expect choice.exceptions == fewest
  expect Choice.of(items, bundles, needed_picks(items, bundles, choice.picks)).exceptions == fewest
}

// Every bundle overshoots by the same 11 items, so it takes all 12 to save an exception.
test "the thorough choice finds a combination of 12 bundles, among any number of others" {
  others = List.filled_by(each(0, 5000), _ => BitSet.of([99]))
  bundles = List.filled_by(12, at => union(BitSet.of([at]), bits_of("mnopqrstuvw")))
  expect choose_thoroughly(bits_of("abcdefghijkl"), others + bundles, []).exceptions == 11
}

fn numbers(first: Size, count: Size) -> BitSet {
  BitSet.of(List.filled_by(count, at => first + at))
}

// Ten bundles each cost one more exception than they save, and are tried first, in nearly every
// combination. Only the last two pay, by one exception, and only together.
test "the thorough choice has the steps to reach the last combination of 12 bundles" {
  decoys = List.filled_by(10, at => union(numbers(50 * at, 50), numbers(1000 + 51 * at, 51)))
  pair = List.filled_by(2, at => union(numbers(500 + 50 * at, 50), numbers(2000, 99)))
  expect choose_thoroughly(numbers(0, 600), decoys + pair, []).picks == [10, 11]
}

// Each bundle supplies one item and overshoots by another, so no bound cuts the search short.
test "the thorough choice gives up on 60 bundles that all break even" {
  items = BitSet.of(List.filled_by(60, at => at))
  bundles = List.filled_by(60, at => BitSet.of([at, 60 + at]))
  expect choose_thoroughly(items, bundles, []).exceptions == 60
}
