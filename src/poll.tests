import ./letters { bits_of, rows_of, words_of }

test "a lenient bundle follows the majority, and a strict one needs everybody" {
  var poll = Poll.new()
  for row in rows_of(["abz", "abcz", "az"]) { poll.ask(row, bits_of("z")) }
  expect words_of([poll.best_bundle(:lenient)]) == ["ab"]
  expect words_of([poll.best_bundle(:strict)]) == ["a"]
}
