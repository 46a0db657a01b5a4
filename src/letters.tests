// Tests write a set of items as a word, with a letter for each item.
import bitset { BitSet }
import ./grid { Row }

pub fn letters(word: Str) -> Set<Char> { Set.of(word.char_list()) }

// Returns a table whose owners are numbered from 0.
pub fn owners_of(words: [Str]) -> Map<Int, Set<Char>> {
  var owners = Map<Int, Set<Char>>()
  for owner, word in words { owners[owner] = letters(word) }
  owners
}

pub fn bits_of(word: Str) -> BitSet { BitSet.of(word.bytes.map(letter => Size(letter - 'a'))) }

pub fn rows_of(words: [Str]) -> List<Row> {
  words.map(word => Row { items: bits_of(word), weight: 1 })
}

// Spells out the bundles that aren't empty, in alphabetical order.
pub fn words_of(bundles: [BitSet]) -> List<Text> {
  words = bundles.map(bundle => bundle.list().map(bit => u8(bit) + 'a').utf8_lossy())
  words.filter(word => not word.is_empty()).sorted()
}
