import ./letters { bits_of, rows_of, words_of }
import ./terms { Policy }

const policy = Policy { per_bundle: 7, per_exception: 1 }

test "a candidate can be what many owners share, though any two of them share more" {
  rows = rows_of(["abcuvw", "abcuxy", "abcvxz", "abcwyz"])
  candidates = generate(Draft.new(rows, policy, :strict))
  expect words_of(candidates.map(candidate => candidate.bundle)) == ["abc"]
  expect candidates[0].gain == 12
}

test "only the candidates that pay are added" {
  rows = rows_of(["abcd", "abcde", "wxyz", "vwxyz", "mn", "mno"])
  var draft = Draft.new(rows, policy, :strict)
  add_candidates(edit draft)
  expect words_of(draft.bundles) == ["abcd", "wxyz"]
}

test "owners who lack nothing get one bundle in place of two, if that saves enough on grants" {
  rows = rows_of(["abcd", "abcdxy", "abcdxy", "ab", "cd", "xy"])
  charged = Policy { per_bundle: 2, per_grant: 1, per_exception: 9 }
  var draft = Draft.new(rows, charged, :strict)
  for row in rows[3..] { draft.add(row.items) }
  add_candidates(edit draft)
  expect words_of(draft.bundles) == ["ab", "cd", "xy"]

  add_replacements(edit draft)
  expect words_of(draft.bundles) == ["ab", "abcdxy", "cd", "xy"]
}

// The many owners of "z" make the total so large that neither bundle gains much beside it.
test "a weaker candidate doesn't wait for a next round that may never come" {
  rows = rows_of(["abcdefghijklmnopqrst", "uvwxy"]) + [Row { items: bits_of("z"), weight: 9000 }]
  var draft = Draft.new(rows, Policy { per_bundle: 1, per_grant: 1, per_exception: 1 }, :strict)
  before = draft.rank()
  add_candidates(edit draft)
  expect words_of(draft.bundles) == ["abcdefghijklmnopqrst", "uvwxy"]
  expect not draft.has_gained(before)
}
