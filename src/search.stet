// Looks for a cheap plan, by improving a draft until no step helps.
import bitset { BitSet }
import ./candidates { add_candidates, add_replacements, replace_weakest }
import ./choice { needed_picks }
import ./draft { Draft }
import ./grid { Grid, Row }
import ./plan { Proposal }
import ./reshape { absorb_bundles, merge_bundles, split_bundles, trim_bundles }
import ./terms { Mode, Policy }

// On a table with no pattern, a lenient search creeps along for minutes, well above the strict
// charge. So after each stretch of this many rounds, it's given up if it still costs over twice as
// much, or another stretch at the same pace wouldn't catch up.
const rounds_to_catch_up = 8

// Starts from no bundles. If that gets stuck above the charge of an obvious plan, it starts again
// from that plan.
pub fn strict_draft(rows: [Row], item_count: Size, policy: Policy) -> Draft {
  draft = search_from([], rows, policy, :strict)
  (fit, charge) = cheapest_fit(rows, item_count, policy) else return draft
  if is_tight(rows, item_count, policy) {
    return tight_draft(draft, fit.bundles(rows, item_count), charge)
  }

  if draft.charge() <= charge { return draft }
  search_from(fit.bundles(rows, item_count), rows, policy, :strict)
}

// Returns whether the plan has to be exact, but may have no room to mend an exception. It always
// has room if a bundle for each set is allowed, or grants are free, since it costs no more than a
// fit.
fn is_tight(rows: [Row], item_count: Size, policy: Policy) -> Bool {
  policy.favors_exact_fit()
    and policy.per_grant > 0
    and rows.count(row => not row.items.is_empty()) > policy.max_bundles
    and cheapest_fit(rows, item_count, policy) is not none
}

// Returns an exact fit that costs at most `ceiling`, the charge for the bundles `one_per_item`.
// Both modes use it, since a lenient search could neither keep an exception nor mend it. So where
// owners are promised their cheapest combinations, none may have a cheaper one with an exception.
fn tight_draft(take searched: Draft, one_per_item: [BitSet], ceiling: i128) -> Draft {
  from searched

  Draft { rows, policy, .. } = searched
  exact = if searched.is_exact() and searched.charge() <= ceiling {
    searched
  } else {
    search_from(one_per_item, rows, Policy { ..policy, per_exception: Int.max_value() }, :strict)
  }

  if exact.is_exact() and not exact.promises_best_use() { return exact }

  var lenient = exact.made_lenient(policy)
  lenient.finish()
  if lenient.is_exact() { return lenient }

  // With a bundle for each item and no others, no exception could tempt anyone. So that's the
  // start.
  var plain = Draft.new(rows, policy, :lenient)
  for bundle in one_per_item { plain.add(bundle) }
  plain.finish()

  var rebuilt = plain
  for slot in exact.slots().sorted_by(slot => -exact.worth(slot)) {
    var trial = rebuilt
    trial.attempt((edit changed) => { changed.add(exact.bundles[slot]) })
    if trial.is_exact() { rebuilt = trial }
  }

  rebuilt.finish()
  if rebuilt.is_exact() { rebuilt } else { plain }
}

// The exact fits that need no search.
type Fit = one_per_row | one_per_item

// Returns the cheaper of those that keep the limits, with its charge.
fn cheapest_fit(rows: [Row], item_count: Size, policy: Policy) -> (Fit, i128)? {
  sets = rows.filter(row => not row.items.is_empty())
  var fits = List<(Fit, i128)>()
  if sets.size <= policy.max_bundles and policy.max_per_owner >= 1 {
    fits.push((:one_per_row, policy.total(sets.size, sets.sum(row => row.weight), 0)))
  }

  if item_count <= policy.max_bundles
      and sets.all(row => row.items.count() <= policy.max_per_owner) {
    grants = sets.sum(row => row.weight * row.items.count())
    fits.push((:one_per_item, policy.total(item_count, grants, 0)))
  }

  fits.min_by(((_, charge)) => charge)
}

// A BitSet is as long as its last item, so one for each item takes much memory unless they're few.
// They are, whenever that fit is the cheapest.
fn Fit.bundles(self, rows: [Row], item_count: Size) -> List<BitSet> {
  match self {
    :one_per_row => rows.map(row => row.items).filter(items => not items.is_empty())
    :one_per_item => List.filled_by(item_count, item => BitSet.of([item]))
  }
}

// Starts from no bundles too. Lenient mode allows every strict plan, so if that doesn't catch up
// with the strict draft, it starts again from there.
pub fn lenient_draft(strict: Draft, item_count: Size) -> Draft {
  if is_tight(strict.rows, item_count, strict.policy) { return strict }

  var draft = Draft.new(strict.rows, strict.policy, :lenient), rounds = 0
  var earlier_charge = draft.charge()
  while improve(edit draft) {
    rounds += 1
    if rounds % rounds_to_catch_up != 0 { continue }

    behind = draft.charge() - strict.charge()
    if behind > min(strict.charge(), earlier_charge - draft.charge()) { break }
    earlier_charge = draft.charge()
  }

  if draft.charge() > strict.charge() {
    if strict.policy.rations_grants() { return search_on(strict.made_lenient(strict.policy)) }
    return search_from(strict.bundles, strict.rows, strict.policy, :lenient)
  }

  draft.finish()
  draft
}

fn search_from(bundles: [BitSet], rows: [Row], policy: Policy, mode: Mode) -> Draft {
  from rows

  var draft = Draft.new(rows, policy, mode)
  for bundle in bundles { draft.add(bundle) }
  search_on(draft)
}

fn search_on(take draft: Draft) -> Draft {
  while improve(edit draft) {}
  draft.finish()
  draft
}

// Runs one round of the search, and returns whether it's worth running another. A later step waits
// until the earlier ones have nothing left to do. Splitting too soon breaks real packs into
// fragments, to mend exceptions that a new bundle would have mended better.
fn improve(edit draft: Draft) -> Bool {
  before = draft.rank()
  add_candidates(edit draft)
  trim_bundles(edit draft)
  if draft.has_gained(before) { return true }

  add_replacements(edit draft)
  if draft.has_gained(before) { return true }

  replace_weakest(edit draft)
  if draft.has_gained(before) { return true }

  absorb_bundles(edit draft)
  merge_bundles(edit draft)
  if draft.has_gained(before) { return true }

  split_bundles(edit draft)
  draft.has_gained(before)
}

// Lists the bundles that save the most first.
pub fn proposal_of<Item: Key + Copy>(draft: Draft, grid: Grid<Item>) -> Proposal<Item> {
  slots = draft.slots().sorted_by(slot => -draft.worth(slot))
  var positions = Map<Size, Size>()
  for position, slot in slots { positions[slot] = position }

  row_picks = List.filled_by(grid.rows.size, row => {
    needed = needed_picks(grid.rows[row].items, draft.bundles, draft.choices[row].picks)
    needed.map(slot => positions[slot])
  })

  Proposal {
    bundles: slots.map(slot => grid.items_in(draft.bundles[slot])),
    picks: grid.owner_rows.map(row => row_picks[row]),
  }
}
