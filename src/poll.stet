// Works out which items a bundle should hold, given the rows that get it.
import bitset { BitSet }
import ./grid { Row }
import ./terms { Mode }

// Both lists have a number of owners for each item. An owner is indifferent to an item that their
// other bundles supply. Those who neither want an item nor are indifferent would have it withheld.
pub type Poll { owners: Int = 0, wanting: List<Int> = [], indifferent: List<Int> = [] }

pub fn Poll.new() -> Poll { Poll {} }

pub fn Poll.ask(edit self, row: Row, supplied_by_others: BitSet) {
  @owners += row.weight
  for item in supplied_by_others.iter() {
    @make_room_for(item)
    @indifferent[item] += row.weight
  }

  for item in row.items.iter() {
    if supplied_by_others.has(item) { continue }
    @make_room_for(item)
    @wanting[item] += row.weight
  }
}

fn Poll.make_room_for(edit self, item: Size) {
  @wanting.grow_to(item + 1, 0)
  @indifferent.grow_to(item + 1, 0)
}

// Returns the smallest bundle that leaves the owners who were asked with the fewest exceptions.
pub fn Poll.best_bundle(self, mode: Mode) -> BitSet {
  var bundle = BitSet.new()
  for item, wanting in @wanting {
    opposed = @owners - wanting - @indifferent[item]
    if wanting > opposed and (mode is :lenient or opposed == 0) { bundle.add(item) }
  }

  bundle
}
