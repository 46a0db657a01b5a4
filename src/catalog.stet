// Tells whether an owner's bundles hold an item without looking in each one, and who has a bundle
// without asking everyone. Those would be too slow where an owner has thousands of bundles.

// What's left out is looked for the slow way, so an empty catalog will do where owners have few.
pub type Catalog<Item: Key + Copy> {
  // For each item, the positions of the bundles that hold it.
  holders: Map<Item, List<Size>> = Map(),
  // For each bundle, the positions of the owners who may have it, in ascending order.
  owners: List<List<Size>> = [],
}

pub fn Catalog.empty() -> Catalog<Item> { Catalog {} }

pub fn Catalog.of<Item: Key + Copy + Owned>(
  bundles: [Set<Item>],
  take owners: List<List<Size>> = [],
) -> Catalog<Item> {
  claim result.describes(bundles)

  var holders = Map<Item, List<Size>>()
  for at, bundle in bundles {
    invariant every item: Item {
      every each: Size {
        lists(holders, item, each) == (each < at and bundles[each].has(item))
      }
    }

    for item in bundle {
      invariant every other: Item {
        every each: Size {
          lists(holders, other, each)
            == ((each < at or (each == at and not _rest.has(other))) and bundles[each].has(other))
        }
      }

      holders.get_or_insert(item, []).push(at)
    }
  }

  Catalog { holders, owners }
}

// Returns the first position, from `start` on, of an owner who may have the bundle.
pub fn Catalog.next_owner(self, bundle: Size, start: Size) -> Size? {
  claim if result is some(next) { next >= start }

  owners = @owners.get(bundle) else return start
  next = try owners.get(owners.partition_point(at => at < start))
  next
}

// Returns whether any of the picks holds the item, apart from the `ignored` one. They have to be in
// ascending order.
pub fn Catalog.others_hold(
  self,
  item: Item,
  picks: [Size],
  ignored: Size,
  bundles: [Set<Item>],
) -> Bool {
  proved require @describes(bundles)
  claim if @is_empty() or picks.is_sorted() {
    result == any at in picks {
      at != ignored and at < bundles.size and bundles[at].has(item)
    }
  }

  if @holders.get(item) is some(holders) and holders.size < picks.size {
    return holders.any(
      at => at != ignored and picks.get(picks.partition_point(pick => pick < at)) == at
    )
  }

  picks.any(at => at != ignored and bundles[at].has(item))
}

pub spec fn Catalog.is_empty(self) -> Bool { @holders.is_empty() }

pub spec fn Catalog.describes(self, bundles: [Set<Item>]) -> Bool {
  every item: Item {
    if @holders.get(item) is some(holders) {
      every at: Size {
        holders.has(at) == (at < bundles.size and bundles[at].has(item))
      }
    }
  }
}

spec fn lists<Item: Key + Copy>(holders: Map<Item, List<Size>>, item: Item, at: Size) -> Bool {
  holders.get(item) is some(positions) and positions.has(at)
}
