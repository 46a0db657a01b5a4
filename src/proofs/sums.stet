// Facts about counts and sums that the other proofs share.

// It doesn't matter which Set some items are counted in.
pub proof fn same_count<Item: Key + Copy>(
  a: Set<Item>,
  in_a: fn(Item) -> Bool,
  b: Set<Item>,
  in_b: fn(Item) -> Bool,
) {
  require every item in a {
    if in_a(item) { b.has(item) and in_b(item) }
  }

  require every item in b {
    if in_b(item) { a.has(item) and in_a(item) }
  }

  claim a.keys().count(in_a) == b.keys().count(in_b)

  no_greater_count(a, in_a, b, in_b)
  no_greater_count(b, in_b, a, in_a)
}

proof fn no_greater_count<Item: Key + Copy>(
  a: Set<Item>,
  in_a: fn(Item) -> Bool,
  b: Set<Item>,
  in_b: fn(Item) -> Bool,
) {
  require every item in a {
    if in_a(item) { b.has(item) and in_b(item) }
  }

  claim a.keys().count(in_a) <= b.keys().count(in_b)

  filter_is(a.keys(), in_a)
  filter_is(b.keys(), in_b)
  prove a.keys().filter(in_a).all_distinct(item => item)
  prove every item in a.keys().filter(in_a) { b.has(item) and in_b(item) }
  prove every item in a.keys().filter(in_a) { b.keys().has(item) }
  prove every item in a.keys().filter(in_a) { b.keys().filter(in_b).has(item) }
  pigeonhole(a.keys().filter(in_a), item => item, b.keys().filter(in_b))
}

// Two lists whose terms agree, place by place, have the same sum.
pub proof fn same_sum<A: Exact, B: Exact>(a: [A], f: fn(A) -> Int, b: [B], g: fn(B) -> Int) {
  require a.size == b.size, every at in 0..a.size { f(a[at]) == g(b[at]) }
  claim a.sum(f) == b.sum(g)

  if a.size > 0 { same_sum(a[..a.size - 1], f, b[..b.size - 1], g) }
}

pub proof fn no_greater_sum<A: Exact, B: Exact>(a: [A], f: fn(A) -> Int, b: [B], g: fn(B) -> Int) {
  require a.size == b.size, every at in 0..a.size { f(a[at]) <= g(b[at]) }
  claim a.sum(f) <= b.sum(g)

  if a.size > 0 { no_greater_sum(a[..a.size - 1], f, b[..b.size - 1], g) }
}
