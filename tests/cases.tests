// The cases that the settings were specified with. Each word is an owner, and each letter an item.
import bundles { Limit, Mode }
import /src/letters { letters }
import ./words { spelled, terms_of }

test "a charge per grant pays for a bundle that stands in for two" {
  words = "ab ab ab cd cd cd abcd abcd abcd"
  mode = each(Mode.all)
  free = terms_of([2, 0, 4], mode).find(words)
  expect spelled(free) == "ab cd" and free.grant_count() == 12 and free.total_charge == 4

  charged = terms_of([2, 1, 4], mode).find(words)
  expect spelled(charged) == "ab abcd cd" and charged.grant_count() == 9
  expect charged.exception_count() == 0 and charged.total_charge == 15
}

test "the largest charges for all three don't overflow" {
  plan = terms_of([Int.max_value(); 3], each(Mode.all)).find("abc abc")
  expect spelled(plan) == "abc" and plan.grant_count() == 2 and plan.exception_count() == 0
  expect plan.total_charge == 27_670_116_110_564_327_421
}

test "either limit at 0 gives no bundles" {
  limits: [(Limit?, Limit?); 2] = [(0, none), (none, 0)]
  (max_per_owner, max_bundles) = each(limits)
  plan =
    terms_of([1, 0, 2], each(Mode.all), max_per_owner, max_bundles).find("abc abc abc de de de f")
  expect plan.bundles.is_empty() and plan.exception_count() == 16 and plan.total_charge == 32
}

test "with one bundle each, a mixture gets its own" {
  mode = each(Mode.all)
  unlimited = terms_of([2, 0, 1], mode).find("abc de abcdef")
  expect spelled(unlimited) == "abc de" and unlimited.total_charge == 5

  plan = terms_of([2, 0, 1], mode, max_per_owner: 1).find("abc de abcdef")
  expect spelled(plan) == "abc abcdef" and plan.total_charge == 6
  expect plan.assignments[1].added == letters("de")
}

test "a grant that would only break even isn't made" {
  plan = terms_of([1, 1, 1], each(Mode.all)).find("abc abc abc abc a a a a a")
  expect spelled(plan) == "abc" and plan.grant_count() == 4 and plan.exceptions_saved_by(0) == 12
  for owner in 4..9 { expect plan.assignments[owner].added == letters("a") }
  expect plan.total_charge == 10
}

test "a limit on the plan keeps the bundles that save the most" {
  words = "abc abc abc de de de f"
  mode = each(Mode.all)
  two = terms_of([1, 0, 2], mode, max_bundles: 2).find(words)
  expect spelled(two) == "abc de"
    and two.assignments[6].added == letters("f")
    and two.total_charge == 4

  one = terms_of([1, 0, 2], mode, max_bundles: 1).find(words)
  expect spelled(one) == "abc" and one.exception_count() == 7 and one.total_charge == 15
}

test "the limits decide which exact fit is possible, if any" {
  words = "ab ac ad bc bd cd"
  mode = each(Mode.all)
  per_set = terms_of([1, 0, 2], mode, max_per_owner: 1).find(words)
  expect spelled(per_set) == words and per_set.exception_count() == 0 and per_set.total_charge == 6

  per_item = terms_of([1, 0, 2], mode, max_per_owner: 2, max_bundles: 4).find(words)
  expect spelled(per_item) == "a b c d" and per_item.grant_count() == 12
  expect per_item.exception_count() == 0 and per_item.total_charge == 4

  neither = terms_of([1, 0, 2], mode, max_per_owner: 1, max_bundles: 4).find(words)
  expect neither.bundles.size <= 4 and neither.exception_count() > 0
  for owner, word in words.words().list() {
    given = neither.assignments[owner]
    expect given.bundles.size <= 1
    supplied = Set.of(given.bundles.flat_map(at => neither.bundles[at].keys()))
    expect supplied.union(given.added).difference(given.withheld) == letters(word)
  }
}

test "a lone bundle is all the items in lenient mode, and two of them in strict" {
  lenient = terms_of([1, 0, 1], :lenient, max_bundles: 1).find("abc abd acd bcd")
  expect spelled(lenient) == "abcd" and lenient.total_charge == 5
  expect lenient.assignments.all((_, given) => given.withheld.size == 1)

  strict = terms_of([1, 0, 1], :strict, max_bundles: 1).find("abc abd acd bcd")
  expect strict.bundles.map(bundle => bundle.size) == [2] and strict.grant_count() == 2
  expect strict.assignments.values().sum(given => given.added.size) == 8
    and strict.total_charge == 9
}

test "a limit on the plan doesn't lose an exact fit that keeps it" {
  words = "abcd abcd abcd acd bcd "
  mode = each(Mode.all)
  two = terms_of([1, 0, 10], mode, max_bundles: 2).find(words.repeat(each(1, 100)))
  expect spelled(two) == "acd bcd" and two.exception_count() == 0 and two.total_charge == 2

  one = terms_of([1, 0, 10], mode, max_bundles: 1).find(words)
  expect one.total_charge == if mode is :strict { 61 } else { 21 }
}

test "a limit on the plan doesn't lose an exact fit of four bundles" {
  plan = terms_of([1, 0, 10], each(Mode.all), max_bundles: 4)
    .find("abcfg abcef abdeg abceg bcdefg acdeg")
  expect plan.bundles.size == 4 and plan.exception_count() == 0 and plan.total_charge == 4
}

test "a limit per owner doesn't lose an exact fit that keeps it" {
  plan = terms_of([3, 0, 2], each(Mode.all), max_per_owner: 2).find("bcd abd c acd abd")
  expect spelled(plan) == "ad bd c" and plan.exception_count() == 0 and plan.total_charge == 9
}
