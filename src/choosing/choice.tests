import ../letters { bits_of }

test "an owner gets one large bundle in place of its parts" {
  items = bits_of("abcd")
  bundles = [bits_of("ab"), bits_of("abcd"), bits_of("cd")]
  expect needed_picks(items, bundles, [0, 1, 2]) == [1]
}
