// Chooses the bundles that leave one owner with the fewest exceptions.
import bitset { BitSet }
import ./bits { difference, intersection, union }

pub data Choice {
  // Positions in the list of bundles.
  picks: List<Size>,
  // For each pick, how many more exceptions there would be without it.
  savings: List<Int>,
  supplied: BitSet,
  supplied_twice: BitSet,
  missing: BitSet,
  exceptions: Size,
}

pub fn Choice.of(items: BitSet, bundles: [BitSet], take picks: List<Size>) -> Choice {
  var supplied = BitSet.new(), supplied_twice = BitSet.new()
  for pick in picks {
    if supplied.has_any(bundles[pick]) {
      supplied_twice.add_all(intersection(bundles[pick], supplied))
    }

    supplied.add_all(bundles[pick])
  }

  supplied_once = difference(supplied, supplied_twice)
  wanted_once = intersection(supplied_once, items)
  savings = picks.map(pick => {
    wanted = bundles[pick].count_shared(wanted_once)
    unwanted = bundles[pick].count_shared(supplied_once) - wanted
    wanted - unwanted
  })

  missing = difference(items, supplied)
  exceptions = missing.count() + supplied.count() - supplied.count_shared(items)
  Choice { picks, savings, supplied, supplied_twice, missing, exceptions }
}

// Picks every bundle that fits inside `items`, which is the best that strict mode allows. That
// includes bundles that others make needless, so that a bundle's saving shows only what nothing
// else could supply.
pub fn choose_strictly(items: BitSet, bundles: [BitSet]) -> Choice {
  var picks = List<Size>()
  for at, bundle in bundles {
    if items.has_all(bundle) and not bundle.is_empty() { picks.push(at) }
  }

  Choice.of(items, bundles, picks)
}

// Also picks bundles that overshoot, where that leaves fewer exceptions. This is NP-hard, so it
// tries at most `tries` combinations, which is enough to find the best of n bundles if it's 2^n.
// The result is never worse than the `previous` picks.
pub fn choose_leniently(items: BitSet, bundles: [BitSet], previous: [Size], tries: Size) -> Choice {
  strict = choose_strictly(items, bundles)

  // A bundle that overshoots costs at least one exception itself.
  if strict.exceptions <= 1 { return strict }

  var options = List<Size>()
  for at, bundle in bundles {
    if bundle.has_any(strict.missing) { options.push(at) }
  }

  start = Combination { picks: [], missing: strict.missing, accepted: items, withheld: 0 }
  var best = start
  for pick in previous {
    if options.has(pick) { best.add(pick, bundles[pick]) }
  }

  var search = Search { bundles, best, tries_left: tries }
  search.explore(start, options)
  if search.best.picks.is_empty() { return strict }
  Choice.of(items, bundles, strict.picks + search.best.picks)
}

// Some bundles that overshoot. `accepted` has the owner's items and those that are already
// withheld, which another bundle can hold at no cost.
type Combination { picks: List<Size>, missing: BitSet, accepted: BitSet, withheld: Int }

fn Combination.exceptions(self) -> Int { @missing.count() + @withheld }

fn Combination.overshoot(self, bundle: BitSet) -> Int {
  bundle.count() - bundle.count_shared(@accepted)
}

fn Combination.add(edit self, pick: Size, bundle: BitSet) {
  @picks.push(pick)
  @withheld += @overshoot(bundle)
  @missing.remove_all(bundle)
  @accepted.add_all(bundle)
}

// A branch-and-bound search. It takes the most promising bundle first, so that even a few tries
// find the greedy answer.
type Search { bundles: [BitSet], best: Combination, tries_left: Size }

fn Search.explore(edit self, current: Combination, options: [Size]) {
  decreases @tries_left
  claim @tries_left <= old @tries_left

  if current.exceptions() < @best.exceptions() { @best = current }

  allowance = @best.exceptions() - current.withheld
  var ranked = List<(Int, Size)>(), out_of_reach = copy current.missing
  for option in options {
    bundle = @bundles[option]
    overshoot = current.overshoot(bundle)
    if overshoot >= allowance or not bundle.has_any(current.missing) { continue }
    ranked.push((overshoot - bundle.count_shared(current.missing), option))
    out_of_reach.remove_all(bundle)
  }

  ranked.sort()
  useful = ranked.map(((_, option)) => option)
  least_possible = current.withheld + out_of_reach.count()
  for at, option in useful {
    if @tries_left == 0 or least_possible >= @best.exceptions() { return }
    @tries_left -= 1
    var next = copy current
    next.add(option, @bundles[option])

    // allow(deep-input): Each level uses up a try and an option, and one of those is always few.
    @explore(next, useful[at + 1..])
  }
}

// Returns the picks without those that save nothing. The smallest go first, since that tends to
// leave the fewest.
pub fn needed_picks(items: BitSet, bundles: [BitSet], take picks: List<Size>) -> List<Size> {
  loop {
    decreases picks.size

    choice = Choice.of(items, bundles, copy picks)
    var needless = List<Size>()
    for at, saving in choice.savings {
      if saving <= 0 { needless.push(at) }
    }

    smallest = needless.min_by(at => bundles[picks[at]].count()) else return picks
    _ = picks.remove(smallest)
  }
}
