// The table of who has what, in the form that the search works on.
import bitset { BitSet }

// Owners who have the same items share a row, whose weight is how many they are.
pub data Row { items: BitSet, weight: Size }

// A row's bits are positions in `items`. `owner_rows` has each owner's position in `rows`.
pub data Grid<Item: Key + Copy> { items: List<Item>, rows: List<Row>, owner_rows: List<Size> }

pub fn grid_of<Owner: Key, Item: Key + Copy>(owners: Map<Owner, Set<Item>>) -> Grid<Item> {
  var item_numbers = Map<Item, Size>(), row_numbers = Map<List<u64>, Size>()
  var rows = List<Row>(), owner_rows = List<Size>()
  for _, owned in owners {
    var items = BitSet.new()
    for item in owned {
      items.add(item_numbers.get_or_insert(item, item_numbers.size))
    }

    row = row_numbers.get_or_insert(items.key(), rows.size)
    if row == rows.size { rows.push(Row { items, weight: 0 }) }
    rows[row].weight += 1
    owner_rows.push(row)
  }

  Grid { items: item_numbers.keys(), rows, owner_rows }
}

pub fn Grid.items_in(self, bits: BitSet) -> Set<Item> {
  Set.of(bits.list().map(number => @items[number]))
}
