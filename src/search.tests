import bitset { BitSet }
import random
import ./grid { grid_of }
import ./letters { letters, owners_of, rows_of, words_of }
import ./terms { Mode }

const policy = Policy { per_bundle: 2, per_exception: 2 }

test "the bundle that saves the most is proposed first, whenever it was found" {
  grid = grid_of(owners_of(["ab", "cdefg", "hij"]))
  var draft = Draft.new(grid.rows, policy, each(Mode.all))
  for row in grid.rows { draft.add(row.items) }
  expect proposal_of(draft, grid).bundles == [letters("cdefg"), letters("hij"), letters("ab")]
}

test "a search that's stuck above a bundle for each item starts again from there" {
  rows = rows_of(["ac", "ab", "ad", "abcd", "a"])
  expect search_from([], rows, policy, :strict).charge() > 8
  expect first_draft(rows, 4, policy).as_it_is().charge() == 8
}

test "a search with room for nearly every row does no worse than a bundle for each of those" {
  var rng = random.new(1)
  rows = List.filled_by(40, _ => Row { items: BitSet.of_words([rng.next()]), weight: 1 })
  smallest = rows.map(row => row.items.count()).sorted()[..2]
  first = first_draft(rows, 64, Policy { per_bundle: 3, per_exception: 1, max_bundles: 38 })
  expect first.as_it_is().charge() <= 3 * 38 + smallest.sum()
}

test "a first draft is strict, unless there's only room for a bundle for each item" {
  rows = rows_of(["ab", "ac", "ad", "bc", "bd", "cd"])
  exact_fit = Policy { per_bundle: 1, per_grant: 1, per_exception: 3 }
  roomy = first_draft(rows, 4, Policy { ..exact_fit, max_bundles: 6 })
  expect roomy is :strict(draft) and draft.mode is :strict
  expect roomy.for_lenient_mode(4).mode is :lenient

  tight = first_draft(rows, 4, Policy { ..exact_fit, max_bundles: 5 })
  expect tight is :tight(fit) and fit.is_exact()
  expect words_of(tight.for_lenient_mode(4).bundles) == words_of(tight.as_it_is().bundles)
}
