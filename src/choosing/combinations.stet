// Builds up an owner's picks one bundle at a time, to find a cheap combination within the limit.
import bitset { BitSet }
import ../terms { Policy }
import ./choice { Choice }

// Finding the best choice is NP-hard, so the search for it has a limit. This is enough to try every
// combination of 12 bundles.
pub const max_combined = 12
const max_steps = 1 << max_combined

// A choice that's still being added to. Unlike a Choice, it doesn't know what each pick saves, so
// adding one is quick. `accepted` has the owner's items and those that are already withheld, which
// another bundle can hold at no cost.
pub type PartialChoice { picks: List<Size>, missing: BitSet, accepted: BitSet, withheld: Int }

pub fn PartialChoice.empty(items: BitSet) -> PartialChoice {
  PartialChoice { picks: [], missing: items, accepted: items, withheld: 0 }
}

// Carries on from a choice that withholds nothing.
pub fn PartialChoice.after(strict: Choice, items: BitSet) -> PartialChoice {
  PartialChoice { picks: strict.picks, missing: strict.missing, accepted: items, withheld: 0 }
}

fn PartialChoice.overshoot(self, bundle: BitSet) -> Int {
  bundle.count() - bundle.count_shared(@accepted)
}

fn PartialChoice.add(edit self, pick: Size, bundle: BitSet) {
  @picks.push(pick)
  @withheld += @overshoot(bundle)
  @missing.remove_all(bundle)
  @accepted.add_all(bundle)
}

fn PartialChoice.exceptions_saved_by(self, bundle: BitSet) -> Int {
  bundle.count_shared(@missing) - @overshoot(bundle)
}

// Adds the option that saves the most to the picks, while one pays and there's room. Each pass
// takes all that tie, so it's quick even for an owner who needs thousands.
pub fn topped_up(
  items: BitSet,
  bundles: [BitSet],
  picks: [Size],
  options: [Size],
  policy: Policy,
) -> List<Size> {
  var current = PartialChoice.empty(items)
  for pick in picks { current.add(pick, bundles[pick]) }
  while options.map(option => current.exceptions_saved_by(bundles[option])).max() is some(most)
      and policy.is_worth_a_grant(most) {
    for option in options {
      if current.picks.size >= policy.max_per_owner { return current.picks }
      if current.exceptions_saved_by(bundles[option]) >= most {
        current.add(option, bundles[option])
      }
    }
  }

  current.picks
}

// Returns the cheapest way to add `options` to the `start` within the limit, or else the picks of
// the `known` choice. It can only miss if over 12 of the options hold any of the owner's items.
pub fn cheapest_combination(
  start: PartialChoice,
  bundles: [BitSet],
  options: [Size],
  known: Choice,
  policy: Policy,
) -> List<Size> {
  var search = BranchAndBound {
    bundles,
    policy,
    best: known.picks,
    lowest_charge: known.charge(policy),
  }

  search.explore(start, options)
  search.best
}

// It takes the most promising bundle first, to tighten the bound early. A step is one look at a
// bundle, to see whether it could join those that were taken.
type BranchAndBound {
  bundles: [BitSet],
  policy: Policy,
  best: List<Size>,
  lowest_charge: i128,
  steps: Int = 0,
}

fn BranchAndBound.explore(edit self, current: PartialChoice, options: [Size]) {
  decreases options.size

  grants = current.picks.size
  charge = @policy.total(0, grants, current.withheld + current.missing.count())
  if charge < @lowest_charge { (@best, @lowest_charge) = (current.picks, charge) }
  if grants >= @policy.max_per_owner { return }

  allowance = @lowest_charge - @policy.total(0, grants + 1, current.withheld)
  var ranked = List<(Int, Size)>(), out_of_reach = copy current.missing
  for option in options {
    bundle = @bundles[option]
    if not bundle.has_any(current.missing) { continue }
    overshoot = current.overshoot(bundle)
    if @policy.total(0, 0, overshoot) >= allowance { continue }
    ranked.push((overshoot - bundle.count_shared(current.missing), option))
    out_of_reach.remove_all(bundle)
  }

  ranked.sort()
  useful = ranked.map(((_, option)) => option)
  least_possible = @policy.total(0, grants + 1, current.withheld + out_of_reach.count())
  for at, option in useful {
    if least_possible >= @lowest_charge or @steps >= max_steps { return }
    rest = useful[at + 1..]
    @steps += rest.size
    var next = copy current
    next.add(option, @bundles[option])

    // allow(deep-input): Going n levels deep takes about n * n / 2 steps, and those are limited.
    @explore(next, rest)
  }
}
