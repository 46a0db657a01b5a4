import random

// Returns 400 rows, which have one of 40 packs of two items from 20 up, and nearly all of 0 to 19.
// `lacks` says which of those go missing besides.
fn noisy_rows(lacks: fn(Int, Int) -> Bool) -> List<Row> {
  var rng = random.new(1)
  common = List.filled_by(20, item => Size(item))
  List.filled_by(400, row => {
    items = common.filter(item => rng.chance(0.98) and not lacks(row, item))
    Row { items: BitSet.of(items + [20 + row % 40, 60 + row % 40]), weight: 1 + row % 3 }
  })
}

test "the baseline is what nearly every row has, and each part has every owner" {
  rows = noisy_rows((_, _) => false)
  Parts { baseline, rest } = try parts_of(rows, 100)
  expect baseline.items.list() == List.filled_by(20, item => Size(item))
  expect rest.items.count() == 80 and rest.rows.size == 40
  for part in [baseline, rest] {
    expect part.rows.sum(row => row.weight) == rows.sum(row => row.weight)
    expect part.rows.all(row => part.items.has_all(row.items))
  }
}

test "a small table isn't taken apart, nor one whose baseline everyone has" {
  expect parts_of(noisy_rows((_, _) => false)[1..], 100) is none

  exact = List.filled_by(400, row => Row { items: BitSet.of([0, 1, 2 + row]), weight: 1 })
  expect parts_of(exact, 402) is none
}

test "an item that one department lacks stays with the rest" {
  var rows = noisy_rows((row, item) => row < 40 and item == 7)
  for edit row in rows[..40] { row.items.add(100) }
  parts = try parts_of(rows, 101)
  expect parts.baseline.items.count() == 19 and parts.rest.items.has(7)
}

test "the halves that don't hold an item hold all the others" {
  items = List.filled_by(each(2, 3, 8, 9, 100), at => Size(3 * at))
  halves = halves_of(items)
  for lacked in items {
    supplied = halves.filter(half => not half.has(lacked)).flat_map(half => half.list())
    expect Set.of(supplied) == Set.of(items.filter(item => item != lacked))
  }
}
