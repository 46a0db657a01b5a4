// Chooses the bundles that leave one owner with the fewest exceptions. Each way of choosing starts
// from some `previous` picks, which have to include every bundle that fits inside the owner's
// items. Looking through all the bundles for those, on every change, would be too slow.
import bitset { BitSet }
import ../bits { difference, intersection, union }
import ../terms { Policy }

pub data Choice {
  // Positions in the list of bundles.
  picks: List<Size>,
  // For each pick, how many more exceptions there would be without it.
  savings: List<Int>,
  supplied: BitSet,
  supplied_twice: BitSet,
  missing: BitSet,
  withheld: Size,
  exceptions: Size,
}

pub fn Choice.of(items: BitSet, bundles: [BitSet], take picks: List<Size>) -> Choice {
  var supplied = BitSet.new(), supplied_twice = BitSet.new()
  for pick in picks {
    if supplied.has_any(bundles[pick]) {
      supplied_twice.add_all(intersection(bundles[pick], supplied))
    }

    supplied.add_all(bundles[pick])
  }

  supplied_once = difference(supplied, supplied_twice)
  wanted_once = intersection(supplied_once, items)
  savings = picks.map(pick => {
    wanted = bundles[pick].count_shared(wanted_once)
    unwanted = bundles[pick].count_shared(supplied_once) - wanted
    wanted - unwanted
  })

  missing = difference(items, supplied)
  withheld = supplied.count() - supplied.count_shared(items)
  exceptions = missing.count() + withheld
  Choice { picks, savings, supplied, supplied_twice, missing, withheld, exceptions }
}

// Returns what one owner's grants and exceptions come to.
pub fn Choice.charge(self, policy: Policy) -> i128 { policy.total(0, @picks.size, @exceptions) }

// Returns the picks that fit inside `items`. Every choice keeps all of these, even those that
// others make needless, so that a bundle's saving shows only what nothing else could supply.
fn fitting(items: BitSet, bundles: [BitSet], picks: [Size]) -> List<Size> {
  picks.filter(pick => items.has_all(bundles[pick]) and not bundles[pick].is_empty()).sorted()
}

// Returns the best choice that strict mode allows.
pub fn choose_strictly(items: BitSet, bundles: [BitSet], previous: [Size]) -> Choice {
  Choice.of(items, bundles, fitting(items, bundles, previous))
}

// Also picks bundles that overshoot. It starts both from the `previous` picks and afresh, so the
// result is never worse than those, or than the strict choice.
pub fn choose_greedily(items: BitSet, bundles: [BitSet], previous: [Size]) -> Choice {
  picks = fitting(items, bundles, previous)
  afresh = descend(items, bundles, picks)
  overshooting = previous.filter(pick => not items.has_all(bundles[pick]))
  if overshooting.is_empty() { return afresh }

  carried_on = descend(items, bundles, picks + overshooting)
  if carried_on.exceptions < afresh.exceptions { carried_on } else { afresh }
}

// Adds or drops one bundle at a time, while that leaves fewer exceptions.
fn descend(items: BitSet, bundles: [BitSet], take picks: List<Size>) -> Choice {
  loop {
    choice = Choice.of(items, bundles, copy picks)
    if choice.savings.find_min_by(saving => saving) is some(worst) and choice.savings[worst] < 0 {
      _ = picks.remove(worst)
    } else {
      addition = choice.best_addition(bundles) else return choice
      picks.push(addition)
    }
  }
}

fn Choice.best_addition(self, bundles: [BitSet]) -> Size? {
  if @missing.is_empty() { return none }

  var best: Size? = none, best_gain = 0
  for at, bundle in bundles {
    if not bundle.has_any(@missing) { continue }
    gain = @exceptions_saved_by(bundle)
    if gain > best_gain { (best, best_gain) = (at, gain) }
  }

  best
}

// Returns how many fewer exceptions there would be with this bundle too.
pub fn Choice.exceptions_saved_by(self, bundle: BitSet) -> Int {
  wanted = bundle.count_shared(@missing)
  unwanted = bundle.count() - wanted - bundle.count_shared(@supplied)
  wanted - unwanted
}

// Finding the best choice is NP-hard, so the search for it has a limit. This is enough to try every
// combination of 12 bundles.
pub const max_combined = 12
const max_steps = 1 << max_combined

// Looks for a combination that beats the greedy choice. It finds the best that lenient mode allows
// if at most 12 of the bundles hold any of the `items`, and usually does with many more.
pub fn choose_thoroughly(items: BitSet, bundles: [BitSet], previous: [Size]) -> Choice {
  greedy = choose_greedily(items, bundles, previous)
  if greedy.exceptions == 0 { return greedy }

  strict = choose_strictly(items, bundles, previous)
  start = PartialChoice {
    picks: strict.picks,
    missing: strict.missing,
    accepted: items,
    withheld: 0,
  }

  var search = BranchAndBound {
    bundles,
    policy: only_exceptions,
    best: greedy.picks,
    lowest_charge: greedy.exceptions,
  }

  search.explore(start, List.filled_by(bundles.size, at => at))
  Choice.of(items, bundles, search.best)
}

const only_exceptions = Policy { per_bundle: 0, per_exception: 1 }

// Returns the combination of `options` that's cheapest within the limit, or else the picks of the
// `known` choice. It can only miss if over 12 of the options hold any of the `items`.
pub fn cheapest_combination(
  items: BitSet,
  bundles: [BitSet],
  options: [Size],
  known: Choice,
  policy: Policy,
) -> List<Size> {
  var search = BranchAndBound {
    bundles,
    policy,
    best: known.picks,
    lowest_charge: known.charge(policy),
  }

  search.explore(PartialChoice { picks: [], missing: items, accepted: items, withheld: 0 }, options)
  search.best
}

// A choice that's being explored. `accepted` has the owner's items and those that are already
// withheld, which another bundle can hold at no cost.
type PartialChoice { picks: List<Size>, missing: BitSet, accepted: BitSet, withheld: Int }

fn PartialChoice.overshoot(self, bundle: BitSet) -> Int {
  bundle.count() - bundle.count_shared(@accepted)
}

fn PartialChoice.add(edit self, pick: Size, bundle: BitSet) {
  @picks.push(pick)
  @withheld += @overshoot(bundle)
  @missing.remove_all(bundle)
  @accepted.add_all(bundle)
}

fn PartialChoice.exceptions_saved_by(self, bundle: BitSet) -> Int {
  bundle.count_shared(@missing) - @overshoot(bundle)
}

// Adds the option that saves the most to the picks, while one pays and there's room. Each pass
// takes all that tie, so it's quick even for an owner who needs thousands.
pub fn topped_up(
  items: BitSet,
  bundles: [BitSet],
  picks: [Size],
  options: [Size],
  policy: Policy,
) -> List<Size> {
  var current = PartialChoice { picks: [], missing: items, accepted: items, withheld: 0 }
  for pick in picks { current.add(pick, bundles[pick]) }
  while options.map(option => current.exceptions_saved_by(bundles[option])).max() is some(most)
      and policy.is_worth_a_grant(most) {
    for option in options {
      if current.picks.size >= policy.max_per_owner { return current.picks }
      if current.exceptions_saved_by(bundles[option]) >= most {
        current.add(option, bundles[option])
      }
    }
  }

  current.picks
}

// A branch-and-bound search. It takes the most promising bundle first, to tighten the bound early.
// A step is one look at a bundle, to see whether it could join those that were taken.
type BranchAndBound {
  bundles: [BitSet],
  policy: Policy,
  best: List<Size>,
  lowest_charge: i128,
  steps: Int = 0,
}

fn BranchAndBound.explore(edit self, current: PartialChoice, options: [Size]) {
  decreases options.size

  grants = current.picks.size
  charge = @policy.total(0, grants, current.withheld + current.missing.count())
  if charge < @lowest_charge { (@best, @lowest_charge) = (current.picks, charge) }
  if grants >= @policy.max_per_owner { return }

  allowance = @lowest_charge - @policy.total(0, grants + 1, current.withheld)
  var ranked = List<(Int, Size)>(), out_of_reach = copy current.missing
  for option in options {
    bundle = @bundles[option]
    if not bundle.has_any(current.missing) { continue }
    overshoot = current.overshoot(bundle)
    if @policy.total(0, 0, overshoot) >= allowance { continue }
    ranked.push((overshoot - bundle.count_shared(current.missing), option))
    out_of_reach.remove_all(bundle)
  }

  ranked.sort()
  useful = ranked.map(((_, option)) => option)
  least_possible = @policy.total(0, grants + 1, current.withheld + out_of_reach.count())
  for at, option in useful {
    if least_possible >= @lowest_charge or @steps >= max_steps { return }
    rest = useful[at + 1..]
    @steps += rest.size
    var next = copy current
    next.add(option, @bundles[option])

    // allow(deep-input): Going n levels deep takes about n * n / 2 steps, and those are limited.
    @explore(next, rest)
  }
}

// Returns the picks without those that save nothing. The smallest go first, since that tends to
// leave the fewest.
pub fn needed_picks(items: BitSet, bundles: [BitSet], take picks: List<Size>) -> List<Size> {
  loop {
    decreases picks.size

    choice = Choice.of(items, bundles, copy picks)
    var needless = List<Size>()
    for at, saving in choice.savings {
      if saving <= 0 { needless.push(at) }
    }

    smallest = needless.min_by(at => bundles[picks[at]].count()) else return picks
    _ = picks.remove(smallest)
  }
}
