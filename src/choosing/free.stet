// Chooses one owner's bundles where grants are free and unlimited, so that only exceptions count.
// Each way of choosing starts from some `previous` picks, which have to include every bundle that
// fits inside the owner's items. Looking through all the bundles for those, on every change, would
// be too slow.
import bitset { BitSet }
import ../terms { Policy }
import ./choice { Choice }
import ./combinations { PartialChoice, cheapest_combination }

// Returns the picks that fit inside `items`. Every choice keeps all of these, even those that
// others make needless, so that a bundle's saving shows only what nothing else could supply.
fn fitting(items: BitSet, bundles: [BitSet], picks: [Size]) -> List<Size> {
  picks.filter(pick => items.has_all(bundles[pick]) and not bundles[pick].is_empty()).sorted()
}

// Returns the best choice that strict mode allows.
pub fn choose_strictly(items: BitSet, bundles: [BitSet], previous: [Size]) -> Choice {
  Choice.of(items, bundles, fitting(items, bundles, previous))
}

// Also picks bundles that overshoot. It starts both from the `previous` picks and afresh, so the
// result is never worse than those, or than the strict choice.
pub fn choose_greedily(items: BitSet, bundles: [BitSet], previous: [Size]) -> Choice {
  picks = fitting(items, bundles, previous)
  afresh = descend(items, bundles, picks)
  overshooting = previous.filter(pick => not items.has_all(bundles[pick]))
  if overshooting.is_empty() { return afresh }

  carried_on = descend(items, bundles, picks + overshooting)
  if carried_on.exceptions < afresh.exceptions { carried_on } else { afresh }
}

// Adds or drops one bundle at a time, while that leaves fewer exceptions.
fn descend(items: BitSet, bundles: [BitSet], take picks: List<Size>) -> Choice {
  loop {
    choice = Choice.of(items, bundles, copy picks)
    if choice.savings.find_min_by(saving => saving) is some(worst) and choice.savings[worst] < 0 {
      _ = picks.remove(worst)
    } else {
      addition = best_addition(choice, bundles) else return choice
      picks.push(addition)
    }
  }
}

fn best_addition(choice: Choice, bundles: [BitSet]) -> Size? {
  if choice.missing.is_empty() { return none }

  var best: Size? = none, best_gain = 0
  for at, bundle in bundles {
    if not bundle.has_any(choice.missing) { continue }
    gain = choice.exceptions_saved_by(bundle)
    if gain > best_gain { (best, best_gain) = (at, gain) }
  }

  best
}

// Looks for a combination that beats the greedy choice. It finds the best that lenient mode allows
// if at most 12 of the bundles hold any of the `items`, and usually does with many more.
pub fn choose_thoroughly(items: BitSet, bundles: [BitSet], previous: [Size]) -> Choice {
  greedy = choose_greedily(items, bundles, previous)
  if greedy.exceptions == 0 { return greedy }

  strict = choose_strictly(items, bundles, previous)
  all = List.filled_by(bundles.size, at => Size(at))
  start = PartialChoice.after(strict, items)
  Choice.of(items, bundles, cheapest_combination(start, bundles, all, greedy, only_exceptions))
}

const only_exceptions = Policy { per_bundle: 0, per_exception: 1 }
