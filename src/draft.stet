// The plan that the search is working on. As its bundles change, it keeps each row's choice and
// each bundle's saving up to date.
import bitset { BitSet }
import random
import ./choosing/choice { Choice, needed_picks }
import ./choosing/combinations { max_combined }
import ./choosing/free { choose_greedily, choose_strictly, choose_thoroughly }
import ./choosing/rationed { RationedChooser }
import ./choosing/width { largest_step }
import ./grid { Row }
import ./pace { Pace }
import ./terms { Mode, Policy }

// In lenient mode, or where grants are rationed, a row chooses thoroughly while there are only a
// few bundles, and at the end of the search. In between, it chooses greedily.
const few_bundles = 4

// Under a charge per grant or a limit, each try takes longer. So there a step tries at most this
// many rows or bundles.
const max_sample = 400

// Where grants are rationed, a bundle is slow to change if its owners would compare this many words
// of bits between them, at each step of choosing again.
const slow_step = 200_000

pub type Rank = (i128, Size, Size)

pub type Draft {
  pub readonly rows: [Row],
  pub readonly policy: Policy,
  pub readonly mode: Mode,
  pub readonly pace: Pace,
  // A bundle that's removed leaves an empty slot, so that the others keep their positions.
  pub readonly bundles: List<BitSet> = [],
  // For each slot, how many more exceptions there would be without its bundle.
  pub readonly savings: List<Int> = [],
  // For each slot, how many owners have picked its bundle.
  grants: List<Size> = [],
  // For each slot, the rows that could use its bundle. These are only kept if grants are rationed.
  users: List<BitSet> = [],
  // These are shared between copies, since each change is tried on a copy of the draft.
  pub readonly choices: List<Frozen<Choice>>,
  exceptions: Int,
  is_finishing: Bool = false,
}

// Starts with no bundles, so that every item of every owner is an exception.
pub fn Draft.new(rows: [Row], policy: Policy, mode: Mode, pace: Pace = :patient) -> Draft {
  choices = rows.map(row => Frozen.of(Choice.of(row.items, [], [])))
  Draft {
    rows,
    policy,
    mode,
    pace,
    choices,
    exceptions: rows.sum(row => row.weight * row.items.count()),
  }
}

pub fn Draft.of(
  bundles: [BitSet],
  rows: [Row],
  policy: Policy,
  mode: Mode,
  pace: Pace = :patient,
) -> Draft {
  from rows

  var draft = Draft.new(rows, policy, mode, pace)
  for bundle in bundles { draft.add(bundle) }
  draft
}

// Returns the draft in lenient mode, on a policy that rations grants if its own does. Each row
// carries on from its picks, which it might not find again by itself.
pub fn Draft.made_lenient(take self, policy: Policy) -> Draft {
  has_spare_picks = policy.rations_grants() and not @policy.rations_grants()
  (@policy, @mode, @is_finishing) = (policy, :lenient, false)
  if has_spare_picks {
    for at in 0..@rows.size {
      @choose_again(at, needed_picks(@rows[at].items, @bundles, @choices[at].picks))
    }
  }

  for slot in @slots() { @offer(slot) }
  self
}

// Lets a strict draft's owners take any cheaper combinations that lenient mode allows.
pub fn Draft.used_leniently(take self, policy: Policy) -> Draft {
  var draft = @made_lenient(policy)
  draft.finish()
  draft
}

pub fn Draft.charge(self) -> i128 { @policy.total(@slots().size, @grants.sum(), @exceptions) }

pub fn Draft.is_full(self) -> Bool { @slots().size >= @policy.max_bundles }

// Returns whether the settings are holding the search back. Until they do, it runs as it would
// without them.
pub fn Draft.is_constrained(self) -> Bool { @policy.rations_grants() or @is_full() }

pub fn Draft.is_exact(self) -> Bool { @exceptions == 0 }

// Returns whether the draft is small enough that each owner is promised their cheapest combination.
pub fn Draft.promises_best_use(self) -> Bool {
  @rows.all(row => @bundles.count(bundle => bundle.has_any(row.items)) <= max_combined)
}

// Returns the slots that hold a bundle.
pub fn Draft.slots(self) -> List<Size> {
  var slots = List<Size>()
  for slot, bundle in @bundles {
    if not bundle.is_empty() { slots.push(slot) }
  }

  slots
}

pub fn Draft.held_bundles(self) -> List<BitSet> { @bundles.filter(bundle => not bundle.is_empty()) }

// Returns the new bundle's slot.
pub fn Draft.add(edit self, take bundle: BitSet) -> ignorable Size {
  slot = @bundles.find_where(each => each.is_empty()) else @bundles.size
  @bundles.grow_to(slot + 1, BitSet.new())
  @savings.grow_to(slot + 1, 0)
  @grants.grow_to(slot + 1, 0)
  @users.grow_to(slot + 1, BitSet.new())
  @put(slot, bundle)
  slot
}

pub fn Draft.remove(edit self, slot: Size) { @put(slot, BitSet.new()) }

// Replaces a slot's bundle, and lets the rows that had the old one or may want the new one choose
// again.
pub fn Draft.put(edit self, slot: Size, take bundle: BitSet) {
  is_removal = bundle.is_empty()
  @bundles[slot] = bundle
  if @policy.rations_grants() { return @offer(slot) }

  for row in 0..@rows.size {
    picks = @choices[row].picks
    if picks.has(slot) {
      @choose_again(row, picks)
    } else if not is_removal and @saving_for(row, @bundles[slot]) is not none {
      fits = @rows[row].items.has_all(@bundles[slot])
      @choose_again(row, if fits { picks + [slot] } else { picks })
    }
  }
}

// Does the rest of `put`, where grants are rationed.
fn Draft.offer(edit self, slot: Size) {
  @users[slot].clear()
  for row in 0..@rows.size {
    if @chooser(row).could_use(@bundles[slot]) { @users[slot].add(row) }

    picks = @choices[row].picks
    is_wanted =
      @users[slot].has(row) and @chooser(row).charge_saved_by(@choices[row], @bundles[slot]) > 0
    if is_wanted or picks.has(slot) { @choose_again(row, picks) }
  }
}

fn Draft.chooser(self, row: Size) -> RationedChooser {
  RationedChooser { items: @rows[row].items, bundles: @bundles, policy: @policy, mode: @mode }
}

// Returns what a new bundle would save its owners, before its own charge.
pub fn Draft.gain(self, bundle: BitSet) -> i128 {
  var total: i128 = 0
  for at, row in @rows { total += row.weight * @gain_for(at, bundle) }
  total
}

// Returns what a new bundle would save one of a row's owners, which is 0 if they wouldn't take it.
pub fn Draft.gain_for(self, row: Size, bundle: BitSet) -> i128 {
  if not @policy.rations_grants() { return @policy.net_saving(@saving_for(row, bundle) else 0) }

  chooser = @chooser(row)
  if chooser.could_use(bundle) { max(chooser.charge_saved_by(@choices[row], bundle), 0) } else { 0 }
}

// Returns how many exceptions one of a row's owners would save by also getting this bundle. It's
// none if the mode forbids that, or the bundle overshoots for too little in return.
fn Draft.saving_for(self, row: Size, bundle: BitSet) -> Size? {
  choice = @choices[row]
  if @rows[row].items.has_all(bundle) { return bundle.count_shared(choice.missing) }
  if @mode is :strict or not bundle.has_any(choice.missing) { return none }
  Size.of(choice.exceptions_saved_by(bundle))
}

// `previous` is the row's picks. Unless grants are rationed, it also has any new bundle that fits.
fn Draft.choose_again(edit self, row: Size, previous: [Size]) {
  weight = @rows[row].weight
  before = @choices[row]
  after = @choose(row, previous)
  for at, slot in before.picks {
    @savings[slot] -= weight * before.savings[at]
    @grants[slot] -= weight
  }

  for at, slot in after.picks {
    @savings[slot] += weight * after.savings[at]
    @grants[slot] += weight
  }

  @exceptions += weight * (after.exceptions - before.exceptions)
  @choices[row] = Frozen.of(after)
}

fn Draft.choose(self, row: Size, previous: [Size]) -> Choice {
  is_thorough = @is_finishing or @bundles.size <= few_bundles
  if @policy.rations_grants() {
    var options = List<Size>()
    for slot, users in @users {
      if users.has(row) { options.push(slot) }
    }

    chooser = @chooser(row)
    return if is_thorough {
      chooser.choose_thoroughly(previous, options)
    } else {
      chooser.choose(previous, options)
    }
  }

  items = @rows[row].items
  match @mode {
    :strict => choose_strictly(items, @bundles, previous)
    :lenient if is_thorough => choose_thoroughly(items, @bundles, previous)
    :lenient => choose_greedily(items, @bundles, previous)
  }
}

// Returns what a slot's bundle saves, less what its grants cost.
pub fn Draft.worth(self, slot: Size) -> i128 {
  i128(@policy.per_exception) * @savings[slot] - @policy.total(0, @grants[slot], 0)
}

// Removes the weakest bundle while it doesn't pay for itself, or there are too many. They go one at
// a time, since removing one can make another pay.
pub fn Draft.remove_unpaid(edit self) {
  for _ in 0..@bundles.size {
    slots = @slots()
    weakest = slots.min_by(slot => @worth(slot)) else return
    if @worth(weakest) > @policy.per_bundle and slots.size <= @policy.max_bundles { return }
    @remove(weakest)
  }
}

// Makes a change, and removes the bundles that then don't pay. Unless that improves the draft, it's
// all undone.
pub fn Draft.attempt(edit self, change: fn(edit Draft)) -> ignorable Bool {
  var trial = self
  change(edit trial)
  trial.remove_unpaid()
  if trial.rank() >= @rank() { return false }
  self = trial
  true
}

// A lower rank is better. Between equal charges, it prefers fewer bundles and then smaller ones.
pub fn Draft.rank(self) -> Rank {
  (@charge(), @slots().size, @bundles.sum(bundle => bundle.count()))
}

// Returns whether the draft has improved on an earlier rank by enough to keep searching.
pub fn Draft.has_gained(self, before: Rank) -> Bool {
  after = @rank()
  after < before and @pace.is_enough_gain(before.0, after.0, @is_constrained())
}

// Returns the slots whose bundles are slow to change. Without one, a row may need a pick for each
// item.
pub fn Draft.slow_slots(self) -> BitSet {
  var option_counts = List.filled(@rows.size, 0), steps = List.filled(@bundles.size, i128(0))
  for users in @users {
    for row in users.iter() { option_counts[row] += 1 }
  }

  for at, choice in @choices {
    items = @rows[at].items
    step = largest_step(items.count(), option_counts[at], items.key().size, @policy)
    for pick in choice.picks { steps[pick] += step }
  }

  BitSet.of(@slots().filter(slot => steps[slot] > slow_step))
}

// Returns the rows or bundles that a step should try. A sample changes with the draft, but is the
// same whenever the search is repeated.
pub fn Draft.sample_of<T: Copy>(self, take all: List<T>) -> List<T> {
  if not @is_constrained() { return all }

  // A try takes longer when rows have many picks to choose again, so there are fewer.
  picks_per_row = @choices.sum(choice => choice.picks.size) / max(@rows.size, 1)
  size = max_sample / (picks_per_row / 4).clamp(1, 8)
  if all.size <= size { return all }
  var rng = random.new(u64.wrap(@charge()))
  rng.sample(all, size)
}

// Removes any bundle that costs as much as its owners would lose by switching to others.
pub fn Draft.finish(edit self) {
  @is_finishing = true
  loop {
    // Each pass starts here, since with other bundles a row may reach a better combination.
    for row in 0..@rows.size { @choose_again(row, @choices[row].picks) }

    before = @rank()
    for slot in @slots() { @attempt((edit trial) => trial.remove(slot)) }
    @mend_exceptions()
    if @rank() == before { return }
  }
}

// Though the charges favor an exact fit, an owner's cheapest combination may have an exception, or
// a hurried search may leave one. A bundle of their own is cheaper still, if the plan has room for
// it.
fn Draft.mend_exceptions(edit self) {
  if not @policy.favors_exact_fit() { return }
  for at, row in @rows {
    if @choices[at].exceptions > 0 {
      @attempt((edit trial) => { trial.add(row.items) })
    }
  }
}
