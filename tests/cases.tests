// The cases that the settings were specified with. Each word is an owner, and each letter an item.
import bundles { Charge, Charges, Limit, Mode, Plan, Settings }
import /src/letters { letters, owners_of }

// The charges are for a bundle, a grant and an exception.
fn solve(
  words: Str,
  charges: [Charge; 3],
  mode: Mode,
  max_per_owner: Limit? = none,
  max_bundles: Limit? = none,
) -> Plan<Int, Char> {
  [per_bundle, per_grant, per_exception] = charges
  settings = Settings { per_grant, max_per_owner, max_bundles }
  bundles.find(
    owners_of(words.words().list()),
    Charges { per_bundle, per_exception },
    mode,
    settings,
  )
}

fn spelled(plan: Plan<Int, Char>) -> Text {
  plan.bundles
    .map(bundle => bundle.keys().sorted().map(letter => "{letter}").join(""))
    .sorted()
    .join(" ")
}

test "a charge per grant pays for a bundle that stands in for two" {
  words = "ab ab ab cd cd cd abcd abcd abcd"
  mode = each(Mode.all)
  free = solve(words, [2, 0, 4], mode)
  expect spelled(free) == "ab cd" and free.grant_count() == 12 and free.total_charge == 4

  charged = solve(words, [2, 1, 4], mode)
  expect spelled(charged) == "ab abcd cd" and charged.grant_count() == 9
  expect charged.exception_count() == 0 and charged.total_charge == 15
}

test "the largest charges for all three don't overflow" {
  plan = solve("abc abc", [Int.max_value(); 3], each(Mode.all))
  expect spelled(plan) == "abc" and plan.grant_count() == 2 and plan.exception_count() == 0
  expect plan.total_charge == 27_670_116_110_564_327_421
}

test "either limit at 0 gives no bundles" {
  limits: [(Limit?, Limit?); 2] = [(0, none), (none, 0)]
  (max_per_owner, max_bundles) = each(limits)
  plan = solve("abc abc abc de de de f", [1, 0, 2], each(Mode.all), max_per_owner, max_bundles)
  expect plan.bundles.is_empty() and plan.exception_count() == 16 and plan.total_charge == 32
}

test "with one bundle each, a mixture gets its own" {
  mode = each(Mode.all)
  unlimited = solve("abc de abcdef", [2, 0, 1], mode)
  expect spelled(unlimited) == "abc de" and unlimited.total_charge == 5

  plan = solve("abc de abcdef", [2, 0, 1], mode, max_per_owner: 1)
  expect spelled(plan) == "abc abcdef" and plan.total_charge == 6
  expect plan.assignments[1].added == letters("de")
}

test "a grant that would only break even isn't made" {
  plan = solve("abc abc abc abc a a a a a", [1, 1, 1], each(Mode.all))
  expect spelled(plan) == "abc" and plan.grant_count() == 4 and plan.exceptions_saved_by(0) == 12
  for owner in 4..9 { expect plan.assignments[owner].added == letters("a") }
  expect plan.total_charge == 10
}

test "a limit on the plan keeps the bundles that save the most" {
  words = "abc abc abc de de de f"
  mode = each(Mode.all)
  two = solve(words, [1, 0, 2], mode, max_bundles: 2)
  expect spelled(two) == "abc de"
    and two.assignments[6].added == letters("f")
    and two.total_charge == 4

  one = solve(words, [1, 0, 2], mode, max_bundles: 1)
  expect spelled(one) == "abc" and one.exception_count() == 7 and one.total_charge == 15
}

test "the limits decide which exact fit is possible, if any" {
  words = "ab ac ad bc bd cd"
  mode = each(Mode.all)
  per_set = solve(words, [1, 0, 2], mode, max_per_owner: 1)
  expect spelled(per_set) == words and per_set.exception_count() == 0 and per_set.total_charge == 6

  per_item = solve(words, [1, 0, 2], mode, max_per_owner: 2, max_bundles: 4)
  expect spelled(per_item) == "a b c d" and per_item.grant_count() == 12
  expect per_item.exception_count() == 0 and per_item.total_charge == 4

  neither = solve(words, [1, 0, 2], mode, max_per_owner: 1, max_bundles: 4)
  expect neither.bundles.size <= 4 and neither.exception_count() > 0
  for owner, word in words.words().list() {
    given = neither.assignments[owner]
    expect given.bundles.size <= 1
    supplied = Set.of(given.bundles.flat_map(at => neither.bundles[at].keys()))
    expect supplied.union(given.added).difference(given.withheld) == letters(word)
  }
}

test "a lone bundle is all the items in lenient mode, and two of them in strict" {
  lenient = solve("abc abd acd bcd", [1, 0, 1], :lenient, max_bundles: 1)
  expect spelled(lenient) == "abcd" and lenient.total_charge == 5
  expect lenient.assignments.all((_, given) => given.withheld.size == 1)

  strict = solve("abc abd acd bcd", [1, 0, 1], :strict, max_bundles: 1)
  expect strict.bundles.map(bundle => bundle.size) == [2] and strict.grant_count() == 2
  expect strict.assignments.values().sum(given => given.added.size) == 8
    and strict.total_charge == 9
}

test "a limit on the plan doesn't lose an exact fit that keeps it" {
  words = "abcd abcd abcd acd bcd "
  mode = each(Mode.all)
  two = solve(words.repeat(each(1, 100)), [1, 0, 10], mode, max_bundles: 2)
  expect spelled(two) == "acd bcd" and two.exception_count() == 0 and two.total_charge == 2

  one = solve(words, [1, 0, 10], mode, max_bundles: 1)
  expect one.total_charge == if mode is :strict { 61 } else { 21 }
}

test "a limit on the plan doesn't lose an exact fit of four bundles" {
  plan = solve("abcfg abcef abdeg abceg bcdefg acdeg", [1, 0, 10], each(Mode.all), max_bundles: 4)
  expect plan.bundles.size == 4 and plan.exception_count() == 0 and plan.total_charge == 4
}

test "a limit per owner doesn't lose an exact fit that keeps it" {
  plan = solve("bcd abd c acd abd", [3, 0, 2], each(Mode.all), max_per_owner: 2)
  expect spelled(plan) == "ad bd c" and plan.exception_count() == 0 and plan.total_charge == 9
}
