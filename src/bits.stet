// The search numbers the items, and holds each set of them as bits.
import bitset { BitSet }

pub fn union(take a: BitSet, b: BitSet) -> BitSet {
  a.add_all(b)
  a
}

pub fn intersection(take a: BitSet, b: BitSet) -> BitSet {
  a.retain_all(b)
  a
}

pub fn difference(take a: BitSet, b: BitSet) -> BitSet {
  a.remove_all(b)
  a
}
