// Chooses for an owner who has very many picks, such as an administrator. A RationedChooser
// compares every option with every pick, at each step. Here a step only looks at the items of the
// bundles that come and go, and takes any option that helps instead of the best one.
import bitset { BitSet }
import ../terms { Policy }

// How many picks hold an item, and the sum of their positions. If there's one, that's its position.
type Suppliers { count: Int = 0, sum: Int = 0 }

pub type WideChooser {
  wanted: BitSet,
  // The items of each bundle that the owner may get.
  options: List<List<Size>>,
  policy: Policy,
  // Positions in `options`.
  pub readonly picks: List<Size> = [],
  is_picked: List<Bool>,
  // For each option that's picked, how many more exceptions there would be without it.
  savings: List<Int>,
  suppliers: List<Suppliers>,
  // How many more exceptions there would be with no picks.
  saved: Int = 0,
  // The options that have been added or removed, so that a step can be undone.
  changes: List<Size> = [],
  // For each item, the options that hold it. These are only listed once they're needed.
  holders: List<List<Size>> = [],
}

pub fn WideChooser.new(
  take wanted: BitSet,
  take options: List<List<Size>>,
  picks: [Size],
  policy: Policy,
) -> WideChooser {
  last_item = options.filter_map(items => items.max()).max() else 0
  var chooser = WideChooser {
    wanted,
    policy,
    is_picked: List.filled(options.size, false),
    savings: List.filled(options.size, 0),
    suppliers: List.filled(last_item + 1, Suppliers {}),
    options,
  }

  for pick in picks { chooser.add(pick) }
  chooser
}

// Returns what the owner's grants cost, less the exceptions that they save.
pub fn WideChooser.charge(self) -> i128 {
  @policy.total(0, @picks.size, 0) - i128(@policy.per_exception) * @saved
}

// Supplying an item saves an exception if the owner has it, and otherwise makes one.
fn WideChooser.value_of(self, item: Size) -> Int {
  if @wanted.has(item) { 1 } else { -1 }
}

fn WideChooser.add(edit self, option: Size) {
  for item in @options[option] {
    Suppliers { count, sum } = @suppliers[item]
    if count == 0 { @savings[option] += @value_of(item) }
    if count == 1 { @savings[sum] -= @value_of(item) }
    @suppliers[item] = Suppliers { count: count + 1, sum: sum + option }
  }

  @saved += @savings[option]
  @is_picked[option] = true
  @picks.push(option)
  @changes.push(option)
}

fn WideChooser.remove(edit self, pick: Size) {
  for item in @options[pick] {
    Suppliers { count, sum } = @suppliers[item]
    if count == 2 { @savings[sum - pick] += @value_of(item) }
    @suppliers[item] = Suppliers { count: count - 1, sum: sum - pick }
  }

  @saved -= replace(edit @savings[pick], 0)
  @is_picked[pick] = false
  _ = @picks.swap_remove(@picks.find_last_where(each => each == pick) else panic("it's picked"))
  @changes.push(pick)
}

// Undoes all but this many of the changes.
fn WideChooser.undo(edit self, kept: Size) {
  for at in reverse kept..@changes.size {
    option = @changes[at]
    if @is_picked[option] { @remove(option) } else { @add(option) }
  }

  @changes.truncate(kept)
}

fn WideChooser.pays(self, pick: Size) -> Bool { @policy.is_worth_a_grant(@savings[pick]) }

// Drops the weakest pick while it doesn't pay, or there are too many.
fn WideChooser.prune(edit self) {
  claim @picks.size <= @policy.max_per_owner

  while @picks.min_by(pick => @savings[pick]) is some(weakest) {
    if @pays(weakest) and @picks.size <= @policy.max_per_owner { return }
    @remove(weakest)
  }
}

// Returns how many fewer exceptions there would be with this option too.
fn WideChooser.exceptions_saved_by(self, option: Size) -> Int {
  @options[option].sum(item => if @suppliers[item].count == 0 { @value_of(item) } else { 0 })
}

// Adds the option that saves the most, while one pays and there's room.
pub fn WideChooser.top_up(edit self) {
  @prune()
  var queue =
    Heap.of(List.filled_by(@options.size, at => (-@exceptions_saved_by(at), Size(at))), comes_first)
  while @picks.size < @policy.max_per_owner and queue.pop(comes_first) is some((loss, option)) {
    gain = @exceptions_saved_by(option)
    if not @policy.is_worth_a_grant(gain) { continue }
    if gain >= -loss { @add(option) } else { queue.push((-gain, option), comes_first) }
  }
}

fn comes_first(a: (Int, Size), b: (Int, Size)) -> Bool { a < b }

// Takes an option in place of any picks that then have to go, if that's cheaper.
fn WideChooser.try_adding(edit self, option: Size) {
  var rivals = List<Size>()
  for item in @options[option] {
    if @suppliers[item].count == 1 { rivals.push(@suppliers[item].sum) }
  }

  (before, earlier_changes) = (@charge(), @changes.size)
  @add(option)
  for rival in rivals {
    if @is_picked[rival] and not @pays(rival) { @remove(rival) }
  }

  if @picks.size > @policy.max_per_owner {
    @remove(@picks.min_by(pick => @savings[pick]) else panic("there's a new pick"))
  }

  if @charge() >= before { @undo(earlier_changes) }
}

// Tries each option in turn, until none helps. Then each pick pays, and they're within the limit.
pub fn WideChooser.improve(edit self) {
  claim @picks.size <= @policy.max_per_owner

  @prune()
  loop {
    before = @charge()
    for option in 0..@options.size {
      if not @is_picked[option] { @try_adding(option) }
    }

    @prune()
    if @charge() == before { return }
  }
}

// Gives up a pick for good, if that raises the charge by less than the `allowance`. In its place it
// only tries the options that hold an item that would go missing.
pub fn WideChooser.try_without(edit self, pick: Size, allowance: i128) -> Bool {
  if @holders.is_empty() { @list_holders() }

  (before, earlier_changes) = (@charge(), @changes.size)
  @remove(pick)
  missing = @options[pick].filter(item => @wanted.has(item) and @suppliers[item].count == 0)
  stand_ins = Set.of(missing.flat_map(item => @holders[item])).keys().filter(each => each != pick)
  for option in stand_ins.sorted_by(each => -@exceptions_saved_by(each)) { @try_adding(option) }
  @prune()

  if @charge() - before >= allowance {
    @undo(earlier_changes)
    return false
  }

  // An option with no items is never picked.
  @options[pick].clear()
  true
}

fn WideChooser.list_holders(edit self) {
  @holders.grow_to(@suppliers.size, [])
  for option, items in @options {
    for item in items { @holders[item].push(option) }
  }
}
