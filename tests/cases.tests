// The cases that the settings were specified with. Each word is an owner, and each letter an item.
import bundles { Charge, Charges, Limit, Mode, Plan, Settings }
import /src/letters { owners_of }

// The charges are for a bundle, a grant and an exception.
fn solve(
  words: Str,
  charges: [Charge; 3],
  mode: Mode,
  max_per_owner: Limit? = none,
  max_bundles: Limit? = none,
) -> Plan<Int, Char> {
  [per_bundle, per_grant, per_exception] = charges
  settings = Settings { per_grant, max_per_owner, max_bundles }
  bundles.find(
    owners_of(words.words().list()),
    Charges { per_bundle, per_exception },
    mode,
    settings,
  )
}

fn spelled(plan: Plan<Int, Char>) -> Text {
  plan.bundles
    .map(bundle => bundle.keys().sorted().map(letter => "{letter}").join(""))
    .sorted()
    .join(" ")
}

test "a charge per grant pays for a bundle that stands in for two" {
  words = "ab ab ab cd cd cd abcd abcd abcd"
  mode = each(Mode.all)
  free = solve(words, [2, 0, 4], mode)
  expect spelled(free) == "ab cd" and free.grant_count() == 12 and free.total_charge == 4

  charged = solve(words, [2, 1, 4], mode)
  expect spelled(charged) == "ab abcd cd" and charged.grant_count() == 9
  expect charged.exception_count() == 0 and charged.total_charge == 15
}

test "the largest charges for all three don't overflow" {
  plan = solve("abc abc", [Int.max_value(); 3], each(Mode.all))
  expect spelled(plan) == "abc" and plan.grant_count() == 2 and plan.exception_count() == 0
  expect plan.total_charge == 27_670_116_110_564_327_421
}

test "either limit at 0 gives no bundles" {
  limits: [(Limit?, Limit?); 2] = [(0, none), (none, 0)]
  (max_per_owner, max_bundles) = each(limits)
  plan = solve("abc abc abc de de de f", [1, 0, 2], each(Mode.all), max_per_owner, max_bundles)
  expect plan.bundles.is_empty() and plan.exception_count() == 16 and plan.total_charge == 32
}
