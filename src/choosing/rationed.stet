// Chooses one owner's bundles where grants are rationed, by a charge or by a limit. The owner can't
// then just take all that fit.
import bitset { BitSet }
import ../bits { difference, intersection }
import ../terms { Mode, Policy }
import ./choice { Choice }
import ./combinations { PartialChoice, cheapest_combination }
import ./wide { WideChooser }
import ./width { is_too_wide_to_improve }

// An owner of `items`, who's choosing among `bundles`.
pub data RationedChooser { items: read BitSet, bundles: [BitSet], policy: Policy, mode: Mode }

// Returns whether a bundle would do the owner any good by itself. Only those are their options,
// except in a thorough choice.
pub fn RationedChooser.could_use(self, bundle: BitSet) -> Bool {
  if not bundle.has_any(@items) { return false }
  if @mode is :strict {
    @items.has_all(bundle)
  } else {
    2 * bundle.count_shared(@items) > bundle.count()
  }
}

fn RationedChooser.may_get(self, bundle: BitSet) -> Bool {
  bundle.has_any(@items) and (@mode is :lenient or @items.has_all(bundle))
}

// Starts from the `previous` picks, and takes one option after another while that's cheaper, in
// place of any picks that it makes needless. The choice is within the limit, and each pick pays.
pub fn RationedChooser.choose(self, previous: [Size], options: [Size]) -> Choice {
  picks = previous.filter(pick => @may_get(@bundles[pick]))
  words = @items.key().size
  if is_too_wide_to_improve(picks.size, options.size, words) {
    return @choose_widely(picks, options)
  }

  var choice = @pruned(picks)
  while @improved(choice, options) is some(better) {
    if is_too_wide_to_improve(better.picks.size, options.size, words) {
      return @choose_widely(better.picks, options)
    }

    choice = better
  }

  choice
}

fn RationedChooser.choose_widely(self, picks: [Size], options: [Size]) -> Choice {
  picked = BitSet.of(picks)
  all = picks + options.filter(option => not picked.has(option))
  lists = all.map(at => @bundles[at].list())
  var wide = WideChooser.new(@items, lists, List.filled_by(picks.size, at => at), @policy)
  wide.improve()
  Choice.of(@items, @bundles, wide.picks.map(pick => all[pick]))
}

// Finds the cheapest choice, if at most 12 of the bundles hold any of the owner's items.
pub fn RationedChooser.choose_thoroughly(self, previous: [Size], options: [Size]) -> Choice {
  claim result.picks.size <= @policy.max_per_owner

  greedy = @choose(previous, options)
  allowed = List.filled_by(@bundles.size, at => Size(at)).filter(at => @may_get(@bundles[at]))
  @pruned(cheapest_combination(PartialChoice.empty(@items), @bundles, allowed, greedy, @policy))
}

// Drops the weakest pick while it doesn't pay, or there are too many.
fn RationedChooser.pruned(self, take picks: List<Size>) -> Choice {
  claim result.picks.size <= @policy.max_per_owner

  loop {
    decreases picks.size

    choice = Choice.of(@items, @bundles, copy picks)
    weakest = choice.savings.find_min_by(saving => saving) else return choice
    is_paying = @policy.is_worth_a_grant(choice.savings[weakest])
    if is_paying and picks.size <= @policy.max_per_owner { return choice }
    _ = picks.remove(weakest)
  }
}

fn RationedChooser.improved(self, choice: Choice, options: [Size]) -> Choice? {
  var ranked = List<(i128, Size)>()
  for option in options {
    if choice.picks.has(option) { continue }
    gain = @charge_saved_by(choice, @bundles[option])
    if gain > 0 { ranked.push((-gain, option)) }
  }

  ranked.sort()
  for (_, option) in ranked {
    next = @pruned(choice.picks + [option])
    if next.charge(@policy) < choice.charge(@policy) { return next }
  }

  none
}

// Returns how much less the owner would be charged with this bundle, and without the picks that
// would then have to go. It's too hopeful if several would go, and they overlap.
pub fn RationedChooser.charge_saved_by(self, choice: Choice, bundle: BitSet) -> i128 {
  // At best it mends what it supplies and all that's withheld, and stands in for every pick.
  most_saved = bundle.count_shared(choice.missing) + choice.withheld
  could_help = most_saved > 0 or (@policy.per_grant > 0 and choice.picks.size > 1)
  if not could_help { return 0 }

  overshoot = if @mode is :strict { 0 } else { bundle.count() - bundle.count_shared(@items) }
  if @policy.net_saving(most_saved - overshoot) + @policy.total(0, choice.picks.size, 0) <= 0 {
    return 0
  }

  var gain = @policy.net_saving(choice.exceptions_saved_by(bundle))
  savings = @savings_beside(choice, bundle)
  for saving in savings { gain -= min(@policy.net_saving(saving), 0) }
  if savings.size < @policy.max_per_owner { return gain }

  weakest = savings.min() else return 0
  gain - max(@policy.net_saving(weakest), 0)
}

// Returns how many exceptions each pick would still save, if the owner had this bundle too.
fn RationedChooser.savings_beside(self, choice: Choice, bundle: BitSet) -> List<Int> {
  if not bundle.has_any(choice.supplied) { return choice.savings }

  taken_over = difference(bundle, choice.supplied_twice)
  wanted = intersection(taken_over, @items)
  List.filled_by(choice.picks.size, at => {
    pick = @bundles[choice.picks[at]]
    choice.savings[at] + pick.count_shared(taken_over) - 2 * pick.count_shared(wanted)
  })
}
