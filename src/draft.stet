// The plan that the search is working on. As its bundles change, it keeps each row's choice and
// each bundle's saving up to date.
import bitset { BitSet }
import ./choice { Choice, choose_greedily, choose_strictly, choose_thoroughly }
import ./grid { Row }
import ./terms { Mode, Policy }

// In lenient mode, a row chooses thoroughly while there are only a few bundles, and at the end of
// the search. In between, it chooses greedily.
const few_bundles = 4

pub type Draft {
  pub readonly rows: [Row],
  pub readonly policy: Policy,
  pub readonly mode: Mode,
  // A bundle that's removed leaves an empty slot, so that the others keep their positions.
  pub readonly bundles: List<BitSet> = [],
  // For each slot, how many more exceptions there would be without its bundle.
  pub readonly savings: List<Int> = [],
  // These are shared between copies, since each change is tried on a copy of the draft.
  pub readonly choices: List<Frozen<Choice>>,
  exceptions: Int,
  is_finishing: Bool = false,
}

// Starts with no bundles, so that every item of every owner is an exception.
pub fn Draft.new(rows: [Row], policy: Policy, mode: Mode) -> Draft {
  choices = rows.map(row => Frozen.of(Choice.of(row.items, [], [])))
  Draft { rows, policy, mode, choices, exceptions: rows.sum(row => row.weight * row.items.count()) }
}

pub fn Draft.charge(self) -> i128 { @policy.total(@slots().size, 0, @exceptions) }

// Returns the slots that hold a bundle.
pub fn Draft.slots(self) -> List<Size> {
  var slots = List<Size>()
  for slot, bundle in @bundles {
    if not bundle.is_empty() { slots.push(slot) }
  }

  slots
}

// Returns the new bundle's slot.
pub fn Draft.add(edit self, take bundle: BitSet) -> ignorable Size {
  slot = @bundles.find_where(each => each.is_empty()) else @bundles.size
  @bundles.grow_to(slot + 1, BitSet.new())
  @savings.grow_to(slot + 1, 0)
  @put(slot, bundle)
  slot
}

pub fn Draft.remove(edit self, slot: Size) { @put(slot, BitSet.new()) }

// Replaces a slot's bundle, and lets the rows that had the old one or may want the new one choose
// again.
pub fn Draft.put(edit self, slot: Size, take bundle: BitSet) {
  is_removal = bundle.is_empty()
  @bundles[slot] = bundle
  for row in 0..@rows.size {
    picks = @choices[row].picks
    if picks.has(slot) {
      @choose_again(row, picks)
    } else if not is_removal and @gain_for(row, @bundles[slot]) is not none {
      fits = @rows[row].items.has_all(@bundles[slot])
      @choose_again(row, if fits { picks + [slot] } else { picks })
    }
  }
}

// Returns how many exceptions a new bundle would save, if everyone kept the bundles they have.
pub fn Draft.gain(self, bundle: BitSet) -> Int {
  var total = 0
  for at, row in @rows {
    if @gain_for(at, bundle) is some(gain) { total += row.weight * gain }
  }

  total
}

// Returns how many exceptions one of a row's owners would save by also getting this bundle. It's
// none if the mode forbids that, or the bundle overshoots for too little in return.
pub fn Draft.gain_for(self, row: Size, bundle: BitSet) -> Size? {
  choice = @choices[row]
  if @rows[row].items.has_all(bundle) { return bundle.count_shared(choice.missing) }
  if @mode is :strict or not bundle.has_any(choice.missing) { return none }
  Size.of(choice.gain_from(bundle))
}

// `previous` is the row's picks, along with any new bundle that fits it.
fn Draft.choose_again(edit self, row: Size, previous: [Size]) {
  Row { items, weight } = @rows[row]
  before = @choices[row]
  is_thorough = @is_finishing or @bundles.size <= few_bundles
  after = match @mode {
    :strict => choose_strictly(items, @bundles, previous)
    :lenient if is_thorough => choose_thoroughly(items, @bundles, previous)
    :lenient => choose_greedily(items, @bundles, previous)
  }

  for at, slot in before.picks { @savings[slot] -= weight * before.savings[at] }
  for at, slot in after.picks { @savings[slot] += weight * after.savings[at] }
  @exceptions += weight * (after.exceptions - before.exceptions)
  @choices[row] = Frozen.of(after)
}

// Removes the bundles that don't pay for themselves. They go one at a time, since removing one can
// make another pay.
pub fn Draft.remove_unpaid(edit self) {
  for _ in 0..@bundles.size {
    weakest = @slots().min_by(slot => @savings[slot]) else return
    if @policy.is_worth_a_bundle(@savings[weakest], 0) { return }
    @remove(weakest)
  }
}

// Makes a change, and removes the bundles that then don't pay. Unless that improves the draft, it's
// all undone.
pub fn Draft.attempt(edit self, change: fn(edit Draft)) -> ignorable Bool {
  var trial = self
  change(edit trial)
  trial.remove_unpaid()
  if trial.rank() >= @rank() { return false }
  self = trial
  true
}

// A lower rank is better. Between equal charges, it prefers fewer bundles and then smaller ones.
pub fn Draft.rank(self) -> (i128, Size, Size) {
  (@charge(), @slots().size, @bundles.sum(bundle => bundle.count()))
}

// Removes any bundle that costs as much as its owners would lose by switching to others.
pub fn Draft.finish(edit self) {
  @is_finishing = true
  loop {
    // Each pass starts here, since with fewer bundles a row may reach a better combination.
    for row in 0..@rows.size { @choose_again(row, @choices[row].picks) }

    slots = @slots()
    for slot in slots { @attempt((edit trial) => trial.remove(slot)) }
    if @slots() == slots { return }
  }
}
