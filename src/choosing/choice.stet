// What one owner has picked, and the exceptions that this leaves. The other files in this folder
// do the choosing, and which one to use depends on the job:
// - free.stet is for a search in which grants are free and unlimited.
// - rationed.stet is for a search with a charge per grant or a limit per owner.
// - for_update.stet is for an update, on any terms.
//
// Those call on two more. combinations.stet tries one combination after another, for a choice that
// has to be the cheapest. wide.stet takes over where an owner has very many picks, and width.stet
// says when.
import bitset { BitSet }
import ../bits { difference, intersection }
import ../terms { Policy }

pub data Choice {
  // Positions in the list of bundles.
  picks: List<Size>,
  // For each pick, how many more exceptions there would be without it.
  savings: List<Int>,
  supplied: BitSet,
  supplied_twice: BitSet,
  missing: BitSet,
  withheld: Size,
  exceptions: Size,
}

pub fn Choice.of(items: BitSet, bundles: [BitSet], take picks: List<Size>) -> Choice {
  var supplied = BitSet.new(), supplied_twice = BitSet.new()
  for pick in picks {
    if supplied.has_any(bundles[pick]) {
      supplied_twice.add_all(intersection(bundles[pick], supplied))
    }

    supplied.add_all(bundles[pick])
  }

  supplied_once = difference(supplied, supplied_twice)
  wanted_once = intersection(supplied_once, items)
  savings = picks.map(pick => {
    wanted = bundles[pick].count_shared(wanted_once)
    unwanted = bundles[pick].count_shared(supplied_once) - wanted
    wanted - unwanted
  })

  missing = difference(items, supplied)
  withheld = supplied.count() - supplied.count_shared(items)
  exceptions = missing.count() + withheld
  Choice { picks, savings, supplied, supplied_twice, missing, withheld, exceptions }
}

// Returns what one owner's grants and exceptions come to.
pub fn Choice.charge(self, policy: Policy) -> i128 { policy.total(0, @picks.size, @exceptions) }

// Returns how many fewer exceptions there would be with this bundle too.
pub fn Choice.exceptions_saved_by(self, bundle: BitSet) -> Int {
  wanted = bundle.count_shared(@missing)
  unwanted = bundle.count() - wanted - bundle.count_shared(@supplied)
  wanted - unwanted
}

// Returns the picks without those that save nothing. The smallest go first, since that tends to
// leave the fewest.
pub fn needed_picks(items: BitSet, bundles: [BitSet], take picks: List<Size>) -> List<Size> {
  loop {
    decreases picks.size

    choice = Choice.of(items, bundles, copy picks)
    var needless = List<Size>()
    for at, saving in choice.savings {
      if saving <= 0 { needless.push(at) }
    }

    smallest = needless.min_by(at => bundles[picks[at]].count()) else return picks
    _ = picks.remove(smallest)
  }
}
