// The plan that the search is working on. As its bundles change, it keeps each row's choice and
// each bundle's saving up to date.
import bitset { BitSet }
import ./choice { Choice, choose_leniently, choose_strictly }
import ./grid { Row }
import ./terms { Charges, Mode }

// How many combinations of bundles a row tries in lenient mode, while the search goes on.
const quick_tries = 16

// If the search ends with no more bundles than this, each row may try every combination of them.
const few_bundles = 12

pub type Draft {
  pub readonly rows: [Row],
  pub readonly charges: Charges,
  pub readonly mode: Mode,
  // A bundle that's removed leaves an empty slot, so that the others keep their positions.
  pub readonly bundles: List<BitSet> = [],
  // For each slot, how many more exceptions there would be without its bundle.
  pub readonly savings: List<Int> = [],
  // These are shared between copies, since each change is tried on a copy of the draft.
  pub readonly choices: List<Frozen<Choice>>,
  exceptions: Int,
  tries: Size = quick_tries,
}

// Starts with no bundles, so that every item of every owner is an exception.
pub fn Draft.new(rows: [Row], charges: Charges, mode: Mode) -> Draft {
  choices = rows.map(row => Frozen.of(Choice.of(row.items, [], [])))
  Draft {
    rows,
    charges,
    mode,
    choices,
    exceptions: rows.sum(row => row.weight * row.items.count()),
  }
}

pub fn Draft.charge(self) -> i128 { @charges.total(@slots().size, @exceptions) }

// Returns the slots that hold a bundle.
pub fn Draft.slots(self) -> List<Size> {
  var slots = List<Size>()
  for slot, bundle in @bundles {
    if not bundle.is_empty() { slots.push(slot) }
  }

  slots
}

// Returns the new bundle's slot.
pub fn Draft.add(edit self, take bundle: BitSet) -> ignorable Size {
  slot = @bundles.find_where(each => each.is_empty()) else @bundles.size
  @bundles.grow_to(slot + 1, BitSet.new())
  @savings.grow_to(slot + 1, 0)
  @put(slot, bundle)
  slot
}

pub fn Draft.remove(edit self, slot: Size) { @put(slot, BitSet.new()) }

// Replaces a slot's bundle, and lets the rows that had the old one or may want the new one choose
// again.
pub fn Draft.put(edit self, slot: Size, take bundle: BitSet) {
  size = bundle.count()
  @bundles[slot] = bundle
  for row in 0..@rows.size {
    if @choices[row].picks.has(slot)
        or (size > 0 and @gain_for(row, @bundles[slot], size) is not none) {
      @choose_again(row)
    }
  }
}

// Returns how many exceptions a new bundle would save, if everyone kept the bundles they have.
pub fn Draft.gain(self, bundle: BitSet) -> Int {
  size = bundle.count()
  var total = 0
  for at, row in @rows {
    if @gain_for(at, bundle, size) is some(gain) { total += row.weight * gain }
  }

  total
}

// Returns how many exceptions one of a row's owners would save by also getting a bundle of `size`
// items. It's none if the mode forbids that, or they'd be worse off.
pub fn Draft.gain_for(self, row: Size, bundle: BitSet, size: Size) -> Size? {
  choice = @choices[row]
  if @rows[row].items.has_all(bundle) { return bundle.count_shared(choice.missing) }
  if @mode is :strict or not bundle.has_any(choice.missing) { return none }

  wanted = bundle.count_shared(choice.missing)
  unwanted = size - wanted - bundle.count_shared(choice.supplied)
  Size.of(wanted - unwanted)
}

fn Draft.choose_again(edit self, row: Size) {
  Row { items, weight } = @rows[row]
  before = @choices[row]
  after = match @mode {
    :strict => choose_strictly(items, @bundles)
    :lenient => choose_leniently(items, @bundles, before.picks, @tries)
  }

  for at, slot in before.picks { @savings[slot] -= weight * before.savings[at] }
  for at, slot in after.picks { @savings[slot] += weight * after.savings[at] }
  @exceptions += weight * (after.exceptions - before.exceptions)
  @choices[row] = Frozen.of(after)
}

// Removes the bundles that don't pay for themselves. They go one at a time, since removing one can
// make another pay.
pub fn Draft.remove_unpaid(edit self) {
  for _ in 0..@bundles.size {
    weakest = @slots().min_by(slot => @savings[slot]) else return
    if @charges.is_worth_a_bundle(@savings[weakest]) { return }
    @remove(weakest)
  }
}

// Makes a change, and removes the bundles that then don't pay. Unless that improves the draft, it's
// all undone.
pub fn Draft.attempt(edit self, change: fn(edit Draft)) -> ignorable Bool {
  var trial = self
  change(edit trial)
  trial.remove_unpaid()
  if trial.rank() >= @rank() { return false }
  self = trial
  true
}

// A lower rank is better. Between equal charges, it prefers fewer bundles and then smaller ones.
pub fn Draft.rank(self) -> (i128, Size, Size) {
  (@charge(), @slots().size, @bundles.sum(bundle => bundle.count()))
}

// Removes any bundle that costs as much as its owners would lose by switching to others.
pub fn Draft.finish(edit self) {
  @remove_replaceable()
  if @mode is :strict or @slots().size > few_bundles { return }

  @tries = 1 << few_bundles
  for row in 0..@rows.size { @choose_again(row) }
  @remove_replaceable()
}

fn Draft.remove_replaceable(edit self) {
  for _ in 0..@bundles.size {
    slots = @slots()
    for slot in slots { @attempt((edit trial) => trial.remove(slot)) }
    if @slots() == slots { return }
  }
}
