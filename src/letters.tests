// Tests write a set of items as a word, with a letter for each item.

pub fn letters(word: Str) -> Set<Char> { Set.of(word.char_list()) }
