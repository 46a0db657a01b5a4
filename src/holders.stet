// Tells whether an owner's bundles hold an item without looking in each one, which would be too
// slow where an owner has thousands.

// For each item, the positions of the bundles that hold it. An item that's left out is looked for
// the slow way, so an empty index will do where owners have few bundles.
pub type Holders<Item: Key + Copy> { by_item: Map<Item, List<Size>> = Map() }

pub fn Holders.empty() -> Holders<Item> { Holders {} }

pub fn Holders.of<Item: Key + Copy + Owned>(bundles: [Set<Item>]) -> Holders<Item> {
  claim result.describes(bundles)

  var by_item = Map<Item, List<Size>>()
  for at, bundle in bundles {
    invariant every item: Item {
      every each: Size {
        lists(by_item, item, each) == (each < at and bundles[each].has(item))
      }
    }

    for item in bundle {
      invariant every other: Item {
        every each: Size {
          lists(by_item, other, each)
            == ((each < at or (each == at and not _rest.has(other))) and bundles[each].has(other))
        }
      }

      by_item.get_or_insert(item, []).push(at)
    }
  }

  Holders { by_item }
}

// Returns whether any of the picks holds the item, apart from the `ignored` one. They have to be in
// ascending order.
pub fn Holders.others_hold(
  self,
  item: Item,
  picks: [Size],
  ignored: Size,
  bundles: [Set<Item>],
) -> Bool {
  proved require @describes(bundles)
  claim if @is_empty() or picks.is_sorted() {
    result == any at in picks {
      at != ignored and at < bundles.size and bundles[at].has(item)
    }
  }

  if @by_item.get(item) is some(holders) and holders.size < picks.size {
    return holders.any(
      at => at != ignored and picks.get(picks.partition_point(pick => pick < at)) == at
    )
  }

  picks.any(at => at != ignored and bundles[at].has(item))
}

pub spec fn Holders.is_empty(self) -> Bool { @by_item.is_empty() }

pub spec fn Holders.describes(self, bundles: [Set<Item>]) -> Bool {
  every item: Item {
    if @by_item.get(item) is some(holders) {
      every at: Size {
        holders.has(at) == (at < bundles.size and bundles[at].has(item))
      }
    }
  }
}

spec fn lists<Item: Key + Copy>(by_item: Map<Item, List<Size>>, item: Item, at: Size) -> Bool {
  by_item.get(item) is some(positions) and positions.has(at)
}
