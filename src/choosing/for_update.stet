// Chooses one owner's bundles from those of a finished plan, without a search.
import bitset { BitSet }
import ../terms { Mode, Policy }
import ./choice { Choice }
import ./combinations { topped_up }
import ./rationed { RationedChooser }
import ./wide { WideChooser }
import ./width { is_too_wide_for_an_update, largest_step }

// Returns the cheapest combination of the bundles at the `offered` positions. It can only miss if
// over 12 of those hold any of the `items`, and never does in strict mode unless grants are
// rationed. The `previous` picks stand, unless they don't pay or others are cheaper.
pub fn cheapest_picks<Item: Key + Copy + Owned>(
  items: Set<Item>,
  bundles: [Set<Item>],
  offered: [Size],
  previous: [Size],
  policy: Policy,
  mode: Mode,
) -> List<Size> {
  claim result.size <= policy.max_per_owner and every pick in result { offered.has(pick) }

  chooser = UpdateChooser.of(items, bundles, offered, policy, mode)
  chooser.cheapest(chooser.options_among(previous)).map(pick => chooser.positions[pick])
}

// An owner, and those of a plan's bundles that could help them. It numbers their items, so that the
// other choosers can work on them. Picks are positions in `options`.
type UpdateChooser {
  // Where each option is in the plan.
  positions: List<Size>,
  options: List<List<Size>>,
  wanted: BitSet,
  item_count: Size,
  policy: Policy,
  mode: Mode,
}

fn UpdateChooser.of<Item: Key + Copy + Owned>(
  items: Set<Item>,
  bundles: [Set<Item>],
  offered: [Size],
  policy: Policy,
  mode: Mode,
) -> UpdateChooser {
  positions = offered.filter(at => {
    bundles[at].has_any(items) and (mode is :lenient or items.has_all(bundles[at]))
  })

  var numbers = Set<Item>()
  wanted = BitSet.of(numbers_of(items, edit numbers))
  options = positions.map(at => numbers_of(bundles[at], edit numbers))
  UpdateChooser { positions, options, wanted, item_count: numbers.size, policy, mode }
}

fn UpdateChooser.all(self) -> List<Size> { List.filled_by(@options.size, at => Size(at)) }

// Returns the options that are at these positions in the plan.
fn UpdateChooser.options_among(self, positions: [Size]) -> List<Size> {
  among = BitSet.of(positions)
  @all().filter(option => among.has(@positions[option]))
}

// Returns whether a RationedChooser would take too long, to choose this many times.
fn UpdateChooser.is_too_wide(self, choices: Size = 1) -> Bool {
  step = largest_step(@wanted.count(), @options.size, @item_count.ceil_div(64), @policy)
  is_too_wide_for_an_update(@options.size, step, choices)
}

fn UpdateChooser.wide_from(self, picks: [Size]) -> WideChooser {
  WideChooser.new(@wanted, @options, picks, @policy)
}

fn UpdateChooser.cheapest(self, previous: [Size]) -> List<Size> {
  claim result.size <= @policy.max_per_owner

  if @is_too_wide() {
    var wide = @wide_from(previous)
    wide.top_up()
    wide.improve()
    return wide.picks
  }

  bits = @options.map(option => BitSet.of(option))
  rationed = RationedChooser { items: @wanted, bundles: bits, policy: @policy, mode: @mode }
  useful = @all().filter(at => rationed.could_use(bits[at]))
  standing = rationed.choose(paying_picks(Choice.of(@wanted, bits, previous), @policy), [])
  start = topped_up(@wanted, bits, standing.picks, useful, @policy)
  rationed.choose_thoroughly(start, useful).picks
}

// An owner who's being asked to do without one of their bundles after another. `current` has their
// picks so far.
pub type Switcher { chooser: UpdateChooser, current: WideChooser, is_thorough: Bool }

pub fn Switcher.new<Item: Key + Copy + Owned>(
  items: Set<Item>,
  bundles: [Set<Item>],
  offered: [Size],
  picks: [Size],
  policy: Policy,
  mode: Mode,
) -> Switcher {
  chooser = UpdateChooser.of(items, bundles, offered, policy, mode)
  current = chooser.wide_from(chooser.options_among(picks))
  Switcher { is_thorough: not chooser.is_too_wide(picks.size), current, chooser }
}

pub fn Switcher.picks(self) -> List<Size> { @current.picks.map(pick => @chooser.positions[pick]) }

// Has the owner choose again without one of their picks, from now on, if that costs them less than
// the `allowance`. It can only miss where `cheapest_picks` can.
pub fn Switcher.gives_up(edit self, bundle: Size, allowance: i128) -> Bool {
  pick = @chooser.positions.find(bundle) else return false
  if not @current.picks.has(pick) { return false }
  if not @is_thorough { return @current.try_without(pick, allowance) }

  // An option with no items is never picked.
  var chooser = @chooser
  chooser.options[pick].clear()
  next = chooser.wide_from(chooser.cheapest(@current.picks.filter(other => other != pick)))
  if next.charge() - @current.charge() >= allowance { return false }
  (@chooser, @current) = (chooser, next)
  true
}

// A RationedChooser would drop the others one at a time, which is too slow for thousands.
fn paying_picks(choice: Choice, policy: Policy) -> List<Size> {
  var picks = List<Size>()
  for at, pick in choice.picks {
    if policy.is_worth_a_grant(choice.savings[at]) { picks.push(pick) }
  }

  picks
}

// An item's number is its position in `numbers`, where it's added if it's new.
fn numbers_of<Item: Key + Copy + Owned>(items: Set<Item>, edit numbers: Set<Item>) -> List<Size> {
  numbers.add_all(items)
  items.map(item => Size(numbers.position(item) else panic("it was just added")))
}
