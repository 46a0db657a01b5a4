import ./letters { letters, owners_of }

test "owners with the same items share a row, whatever order they list them in" {
  grid = grid_of(owners_of(["ba", "", "ab", "ca"]))
  expect grid.owner_rows == [0, 1, 0, 2]
  expect grid.rows.map(row => row.weight) == [2, 1, 1]
  expect grid.items_in(grid.rows[2].items) == letters("ac")
}
