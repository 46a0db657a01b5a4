import ./letters { rows_of, words_of }

const policy = Policy { per_bundle: 5, per_grant: 1, per_exception: 10 }

test "a start is charged for its grants, and has no bundle for an empty row" {
  rows = rows_of(["ab", "", "abc", "b"])
  per_row = one_per_row(rows, policy) else panic("no start")
  expect per_row.charge == 18 and per_row.is_exact
  per_item = one_per_item(rows, 3, policy) else panic("no start")
  expect per_item.charge == 21 and per_item.is_exact
}

test "over the limit on the plan, a start keeps the bundles that save the most" {
  rows = rows_of(["b", "ab", "abc"])
  two = Policy { ..policy, max_bundles: 2 }
  per_row = one_per_row(rows, two) else panic("no start")
  expect not per_row.is_exact
  expect words_of(per_row.bundles(rows)) == ["ab", "abc"] and per_row.charge == 22
  per_item = one_per_item(rows, 3, two) else panic("no start")
  expect not per_item.is_exact
  expect words_of(per_item.bundles(rows)) == ["a", "b"] and per_item.charge == 25
}

test "there's no start that would put an owner over their limit" {
  rows = rows_of(["ab", "abc"])
  expect one_per_row(rows, Policy { ..policy, max_per_owner: 0 }) is none
  expect one_per_item(rows, 3, Policy { ..policy, max_per_owner: 2 }) is none
  expect one_per_item(rows, 3, Policy { ..policy, max_per_owner: 3 }) is not none
}
