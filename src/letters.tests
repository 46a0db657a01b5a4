// Tests write a set of items as a word, with a letter for each item.
import bitset { BitSet }

pub fn letters(word: Str) -> Set<Char> { Set.of(word.char_list()) }

// Returns a table whose owners are numbered from 0.
pub fn owners_of(words: [Str]) -> Map<Int, Set<Char>> {
  var owners = Map<Int, Set<Char>>()
  for owner, word in words { owners[owner] = letters(word) }
  owners
}

pub fn bits_of(word: Str) -> BitSet { BitSet.of(word.bytes.map(letter => Size(letter - 'a'))) }
