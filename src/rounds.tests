import ./letters { bits_of, rows_of, words_of }

test "a round of the search trims the bundles" {
  rows = rows_of(["abc", "abcxyz"])
  var draft = Draft.new(rows, Policy { per_bundle: 2, per_exception: 2 }, each(Mode.all))
  for word in ["abc", "cxyz"] { draft.add(bits_of(word)) }
  expect improve(edit draft)
  expect words_of(draft.bundles) == ["abc", "xyz"]
}
