// Chooses one owner's bundles from those of a finished plan, without a search.
import bitset { BitSet }
import ./choice { topped_up }
import ./rationing { Chooser }
import ./terms { Mode, Policy }

// Returns the cheapest combination of the bundles at the `offered` positions. It can only miss if
// over 12 of those hold any of the `items`, and never does in strict mode unless grants are
// rationed. The `previous` picks stand, unless they don't pay or others are cheaper.
pub fn cheapest_picks<Item: Key + Copy + Owned>(
  items: Set<Item>,
  bundles: [Set<Item>],
  offered: [Size],
  previous: [Size],
  policy: Policy,
  mode: Mode,
) -> List<Size> {
  // A bundle that can't help is left as an empty slot, so that the others keep their positions.
  var numbers = copy items, slots = List.filled(bundles.size, BitSet.new())
  for at in offered {
    if bundles[at].has_any(items) and (mode is :lenient or items.has_all(bundles[at])) {
      slots[at] = bits_of(bundles[at], edit numbers)
    }
  }

  wanted = bits_of(items, edit numbers)
  chooser = Chooser { items: wanted, bundles: slots, policy, mode }
  options = offered.filter(at => chooser.could_use(slots[at]))
  start = topped_up(wanted, slots, chooser.choose(previous, []).picks, options, policy)
  chooser.choose_thoroughly(start, options).picks
}

// An item's bit is its position in `numbers`, where it's added if it's new.
fn bits_of<Item: Key + Copy + Owned>(items: Set<Item>, edit numbers: Set<Item>) -> BitSet {
  numbers.add_all(items)
  BitSet.of(items.map(item => Size(numbers.position(item) else panic("it was just added"))))
}
