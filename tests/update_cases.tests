// The cases that updates were specified with. Each word is an owner, and each letter an item.
import bundles { Mode }
import /src/letters { letters }
import ./words { given, spelled, terms_of }

const mixtures = "ab ab ab cd cd cd abcd abcd abcd"
const two_packs = "abc abc abc de de de"

test "a new owner is listed last, and gets the bundles that fit" {
  terms = terms_of([2, 0, 4], each(Mode.all))
  plan = terms.find(mixtures)
  expect spelled(plan) == "ab cd" and plan.grant_count() == 12 and plan.total_charge == 4

  joined = terms.update(plan, -1, "abcde")
  expect joined.assignments.position(-1) == 9 and given(joined, -1) == "ab cd +e"
  expect joined.grant_count() == 14 and joined.total_charge == 8

  empty = terms.update(plan, -1, "")
  expect empty.assignments.position(-1) == 9 and given(empty, -1) == "" and empty.total_charge == 4
}

test "an owner keeps their place through one change after another" {
  terms = terms_of([2, 0, 4], each(Mode.all))
  plan = terms.find(mixtures)
  moved = terms.update(plan, 0, "cd")
  expect moved.assignments.keys() == plan.assignments.keys() and given(moved, 0) == "cd"
  expect moved.grant_count() == 12 and moved.total_charge == 4

  emptied = terms.update(moved, 0, "")
  expect emptied.assignments.keys() == plan.assignments.keys() and given(emptied, 0) == ""
  expect emptied.grant_count() == 11 and emptied.total_charge == 4

  restored = terms.update(emptied, 0, "ab")
  expect "{restored}" == "{plan}"
  expect "{terms.update(restored, 0, "ba")}" == "{plan}"
}

test "only in lenient mode does a new owner get a bundle that overshoots" {
  terms = terms_of([1, 0, 2], each(Mode.all))
  plan = terms.find(two_packs)
  expect spelled(plan) == "abc de" and plan.total_charge == 2

  joined = terms.update(plan, 6, "ab")
  match terms.mode {
    :strict => expect given(joined, 6) == "+ab" and joined.total_charge == 6
    :lenient => expect given(joined, 6) == "abc -c" and joined.total_charge == 4
  }
}

test "a new owner gets no more bundles than the limit" {
  mode = each(Mode.all)
  free = terms_of([1, 0, 2], mode)
  both = free.update(free.find(two_packs), 6, "abcde")
  expect given(both, 6) == "abc de" and both.total_charge == 2

  limited = terms_of([1, 0, 2], mode, max_per_owner: 1)
  one = limited.update(limited.find(two_packs), 6, "abcde")
  expect given(one, 6) == "abc +de" and one.total_charge == 6
}

test "a new owner only gets the grants that pay" {
  terms = terms_of([1, 3, 2], each(Mode.all))
  plan = terms.find(two_packs)
  expect spelled(plan) == "abc de" and plan.total_charge == 20

  few = terms.update(plan, 6, "ab")
  expect given(few, 6) == "+ab" and few.total_charge == 24

  all = terms.update(plan, 6, "abcde")
  expect given(all, 6) == "abc de" and all.total_charge == 26
}

test "an owner's old exceptions go, and the plan that was passed keeps them" {
  terms = terms_of([1, 0, 2], each(Mode.all), max_bundles: 2)
  plan = terms.find("{two_packs} f")
  moved = plan.updated(6, letters("de"), terms.charges, terms.mode, terms.settings)
  expect given(moved, 6) == "de" and moved.exception_count() == 0 and moved.total_charge == 2
  expect spelled(plan) == "abc de" and given(plan, 6) == "+f" and plan.total_charge == 4
}

test "a new owner gets the cheapest combination, though it leaves out the largest bundle" {
  terms = terms_of([1, 0, 2], each(Mode.all), max_per_owner: 2)
  plan = terms.find("abcd abcd abcd abe abe abe cdf cdf cdf")
  expect spelled(plan) == "abcd abe cdf" and plan.total_charge == 3

  joined = terms.update(plan, 9, "abcdef")
  expect given(joined, 9) == "abe cdf" and joined.total_charge == 3
}

test "a plan with no owners can be given one" {
  terms = terms_of([1, 0, 2], each(Mode.all))
  joined = terms.update(terms.find(""), 0, "ab")
  expect joined.bundles.is_empty() and given(joined, 0) == "+ab" and joined.total_charge == 4
}

test "the largest charges don't overflow in an update" {
  terms = terms_of([Int.max_value(); 3], each(Mode.all))
  joined = terms.update(terms.find("abc abc"), 2, "abcde")
  expect given(joined, 2) == "abc +de" and joined.total_charge == i128(Int.max_value()) * 6
}

test "a bundle goes when its last owner leaves it, and the later ones move down" {
  terms = terms_of([1, 0, 2], each(Mode.all))
  plan = terms.find("abcdef xy xy")
  expect plan.bundles == [letters("abcdef"), letters("xy")]

  moved = terms.update(plan, 0, "xyz")
  expect moved.bundles == [letters("xy")] and moved.assignments[1].bundles == [0]
  expect given(moved, 0) == "xy +z" and moved.total_charge == 3
}

test "a bundle that only breaks even goes, and its other owners get exceptions" {
  terms = terms_of([4, 0, 1], each(Mode.all))
  plan = terms.find("ab ab ab")
  expect spelled(plan) == "ab"

  left = terms.update(plan, 0, "")
  expect left.bundles.is_empty() and given(left, 1) == "+ab" and left.total_charge == 4
}

test "a bundle can stop paying though the owner would keep it" {
  terms = terms_of([7, 0, 1], :lenient)
  plan = terms.find("abcd abcd")
  expect spelled(plan) == "abcd"

  changed = terms.update(plan, 0, "abc")
  expect changed.bundles.is_empty() and given(changed, 0) == "+abc" and changed.total_charge == 7
}

test "an owner gives up a bundle that nobody else has, if another does as well" {
  terms = terms_of([2, 1, 4], each(Mode.all))
  plan = terms.find("bd ab ade")
  expect spelled(plan) == "ab ade bd" and plan.total_charge == 9

  changed = terms.update(plan, 0, "abde")
  expect spelled(changed) == "ab ade"
    and given(changed, 0) == "ab ade"
    and changed.total_charge == 8

  shared = terms.find("bd ab ade bd")
  kept = terms.update(shared, 0, "abde")
  expect shared.total_charge == 10 and spelled(kept) == "ab ade bd" and kept.total_charge == 11
}

test "an owner gives up a bundle that costs more than the exception they get instead" {
  terms = terms_of([3, 0, 2], each(Mode.all))
  plan = terms.find("ac ae be")
  expect spelled(plan) == "ac ae be" and plan.total_charge == 9

  changed = terms.update(plan, 0, "abce")
  expect spelled(changed) == "ae be"
    and given(changed, 0) == "ae be +c"
    and changed.total_charge == 8

  joined = terms.update(plan, 3, "abce")
  expect spelled(joined) == "ac ae be" and joined.total_charge == 9
}

test "a bundle stays if dropping it would only break even" {
  terms = terms_of([2, 0, 2], each(Mode.all))
  plan = terms.find("ac ae be")
  expect spelled(plan) == "ac ae be" and plan.total_charge == 6

  changed = terms.update(plan, 0, "abce")
  expect changed.bundles == plan.bundles
  expect given(changed, 0) == "ac be" and changed.total_charge == 6
}

test "a bundle that the owner can do without goes, and its other owner doesn't switch" {
  terms = terms_of([3, 0, 2], each(Mode.all))
  plan = terms.find("abe abcde bcde ad")
  expect plan.bundles == [letters("bcde"), letters("abe"), letters("ad")]
  expect given(plan, 1) == "abe bcde" and plan.total_charge == 9

  changed = terms.update(plan, 0, "abcde")
  expect changed.bundles == [letters("bcde"), letters("ad")] and changed.total_charge == 8
  expect given(changed, 0) == "ad bcde" and given(changed, 1) == "bcde +a"
}

test "an owner only takes up a cheaper combination once their set changes" {
  terms = terms_of([3, 0, 2], each(Mode.all))
  plan = terms.update(terms.find("abe abcde bcde ad"), 0, "abcde")
  expect "{terms.update(plan, 1, "abcde")}" == "{plan}"

  restored = terms.update(terms.update(plan, 1, ""), 1, "abcde")
  expect given(restored, 1) == "ad bcde" and restored.total_charge == 6
}

test "a limit per owner still holds in a plan that didn't need it" {
  mode = each(Mode.all)
  limited = terms_of([3, 0, 2], mode, max_per_owner: 2)
  plan = limited.find("bcd abd c acd abd")
  expect plan.bundles == [letters("bd"), letters("ad"), letters("c")] and plan.total_charge == 9

  two = limited.update(plan, 5, "abcd")
  expect two.assignments[5].bundles.size == 2 and two.assignments[5].added.size == 1
  expect two.total_charge == 11

  free = terms_of([3, 0, 2], mode)
  three = free.update(free.find("bcd abd c acd abd"), 5, "abcd")
  expect given(three, 5) == "ad bd c" and three.total_charge == 9
}

test "the room that a dropped bundle leaves isn't used" {
  terms = terms_of([1, 0, 2], each(Mode.all), max_bundles: 2)
  plan = terms.find("abc de de f")
  expect plan.bundles == [letters("de"), letters("abc")] and plan.total_charge == 4

  changed = terms.update(plan, 0, "f")
  expect spelled(changed) == "de" and changed.total_charge == 5
  expect given(changed, 0) == "+f" and given(changed, 3) == "+f"
}

test "with either limit at 0, a new owner gets no bundles" {
  mode = each(Mode.all)
  terms =
    each(terms_of([1, 0, 2], mode, max_per_owner: 0), terms_of([1, 0, 2], mode, max_bundles: 0))
  plan = terms.find("abc abc")
  expect plan.bundles.is_empty() and plan.total_charge == 12

  joined = terms.update(plan, 2, "abc")
  expect joined.bundles.is_empty() and joined.total_charge == 18
}
