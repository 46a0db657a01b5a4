// Chooses one owner's bundles from those of a finished plan, without a search.
import bitset { BitSet }
import ./choice { Choice, topped_up }
import ./rationing { Chooser }
import ./terms { Mode, Policy }

// Returns the cheapest combination of the bundles at the `offered` positions. It can only miss if
// over 12 of those hold any of the `items`, and never does in strict mode unless grants are
// rationed. The `previous` picks stand, unless they don't pay or others are cheaper.
pub fn cheapest_picks<Item: Key + Copy + Owned>(
  items: Set<Item>,
  bundles: [Set<Item>],
  offered: [Size],
  previous: [Size],
  policy: Policy,
  mode: Mode,
) -> List<Size> {
  claim result.size <= policy.max_per_owner and every pick in result { offered.has(pick) }

  // The chooser only sees the bundles that could help, and picks by position among those.
  allowed = offered.filter(at => {
    bundles[at].has_any(items) and (mode is :lenient or items.has_all(bundles[at]))
  })

  var numbers = Set<Item>()
  wanted = bits_of(items, edit numbers)
  bits = allowed.map(at => bits_of(bundles[at], edit numbers))
  chooser = Chooser { items: wanted, bundles: bits, policy, mode }

  all = List.filled_by(allowed.size, at => Size(at))
  options = all.filter(at => chooser.could_use(bits[at]))
  had = Choice.of(wanted, bits, all.filter(at => previous.has(allowed[at])))
  standing = chooser.choose(paying_picks(had, policy), [])
  start = topped_up(wanted, bits, standing.picks, options, policy)
  chooser.choose_thoroughly(start, options).picks.map(pick => allowed[pick])
}

// The chooser would drop the others one at a time, which is too slow for thousands.
fn paying_picks(choice: Choice, policy: Policy) -> List<Size> {
  var picks = List<Size>()
  for at, pick in choice.picks {
    if policy.is_worth_a_grant(choice.savings[at]) { picks.push(pick) }
  }

  picks
}

// An item's bit is its position in `numbers`, where it's added if it's new.
fn bits_of<Item: Key + Copy + Owned>(items: Set<Item>, edit numbers: Set<Item>) -> BitSet {
  numbers.add_all(items)
  BitSet.of(items.map(item => Size(numbers.position(item) else panic("it was just added"))))
}
