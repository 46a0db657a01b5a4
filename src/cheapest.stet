// Chooses one owner's bundles from those of a finished plan, without a search.
import bitset { BitSet }
import ./choice { Choice, max_combined, topped_up }
import ./picker { Picker }
import ./rationing { Chooser }
import ./terms { Mode, Policy }

// Returns the cheapest combination of the bundles at the `offered` positions. It can only miss if
// over 12 of those hold any of the `items`, and never does in strict mode unless grants are
// rationed. The `previous` picks stand, unless they don't pay or others are cheaper.
pub fn cheapest_picks<Item: Key + Copy + Owned>(
  items: Set<Item>,
  bundles: [Set<Item>],
  offered: [Size],
  previous: [Size],
  policy: Policy,
  mode: Mode,
) -> List<Size> {
  claim result.size <= policy.max_per_owner and every pick in result { offered.has(pick) }

  menu = Menu.of(items, bundles, offered, policy, mode)
  menu.cheapest(menu.options_among(previous)).map(pick => menu.positions[pick])
}

// A Picker chooses alone if a Chooser's step could compare more words of bits than this.
const max_step = 2_000_000

// The bundles that could help an owner. Their items are numbered, and picks are by position here.
type Menu {
  // Where each option is in the plan.
  positions: List<Size>,
  options: List<List<Size>>,
  wanted: BitSet,
  item_count: Size,
  policy: Policy,
  mode: Mode,
}

fn Menu.of<Item: Key + Copy + Owned>(
  items: Set<Item>,
  bundles: [Set<Item>],
  offered: [Size],
  policy: Policy,
  mode: Mode,
) -> Menu {
  positions = offered.filter(at => {
    bundles[at].has_any(items) and (mode is :lenient or items.has_all(bundles[at]))
  })

  var numbers = Set<Item>()
  wanted = BitSet.of(numbers_of(items, edit numbers))
  options = positions.map(at => numbers_of(bundles[at], edit numbers))
  Menu { positions, options, wanted, item_count: numbers.size, policy, mode }
}

fn Menu.all(self) -> List<Size> { List.filled_by(@options.size, at => Size(at)) }

// Returns the options that are at these positions in the plan.
fn Menu.options_among(self, positions: [Size]) -> List<Size> {
  among = BitSet.of(positions)
  @all().filter(option => among.has(@positions[option]))
}

// Returns whether a Chooser would take too long, to choose this many times.
fn Menu.is_long(self, choices: Size = 1) -> Bool {
  picks = min(min(@options.size, @wanted.count()), @policy.max_per_owner)
  step = i128(picks) * @options.size * @item_count.ceil_div(64)
  @options.size > max_combined and step > max_step / max(choices, 1)
}

fn Menu.picker(self, picks: [Size]) -> Picker { Picker.new(@wanted, @options, picks, @policy) }

fn Menu.cheapest(self, previous: [Size]) -> List<Size> {
  claim result.size <= @policy.max_per_owner

  if @is_long() {
    var picker = @picker(previous)
    picker.top_up()
    picker.improve()
    return picker.picks
  }

  bits = @options.map(option => BitSet.of(option))
  chooser = Chooser { items: @wanted, bundles: bits, policy: @policy, mode: @mode }
  useful = @all().filter(at => chooser.could_use(bits[at]))
  standing = chooser.choose(paying_picks(Choice.of(@wanted, bits, previous), @policy), [])
  chooser.choose_thoroughly(topped_up(@wanted, bits, standing.picks, useful, @policy), useful).picks
}

// An owner who's being asked to do without one of their bundles after another.
pub type Switcher { menu: Menu, picker: Picker, is_thorough: Bool }

pub fn Switcher.new<Item: Key + Copy + Owned>(
  items: Set<Item>,
  bundles: [Set<Item>],
  offered: [Size],
  picks: [Size],
  policy: Policy,
  mode: Mode,
) -> Switcher {
  menu = Menu.of(items, bundles, offered, policy, mode)
  picker = menu.picker(menu.options_among(picks))
  Switcher { is_thorough: not menu.is_long(picks.size), picker, menu }
}

pub fn Switcher.picks(self) -> List<Size> { @picker.picks.map(pick => @menu.positions[pick]) }

// Has the owner choose again without one of their picks, from now on, if that costs them less than
// the `allowance`. It can only miss where `cheapest_picks` can.
pub fn Switcher.gives_up(edit self, bundle: Size, allowance: i128) -> Bool {
  pick = @menu.positions.find(bundle) else return false
  if not @picker.picks.has(pick) { return false }
  if not @is_thorough { return @picker.try_without(pick, allowance) }

  // An option with no items is never picked.
  var menu = @menu
  menu.options[pick].clear()
  picker = menu.picker(menu.cheapest(@picker.picks.filter(other => other != pick)))
  if picker.charge() - @picker.charge() >= allowance { return false }
  (@menu, @picker) = (menu, picker)
  true
}

// The chooser would drop the others one at a time, which is too slow for thousands.
fn paying_picks(choice: Choice, policy: Policy) -> List<Size> {
  var picks = List<Size>()
  for at, pick in choice.picks {
    if policy.is_worth_a_grant(choice.savings[at]) { picks.push(pick) }
  }

  picks
}

// An item's number is its position in `numbers`, where it's added if it's new.
fn numbers_of<Item: Key + Copy + Owned>(items: Set<Item>, edit numbers: Set<Item>) -> List<Size> {
  numbers.add_all(items)
  items.map(item => Size(numbers.position(item) else panic("it was just added")))
}
