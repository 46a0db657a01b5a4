// Improves a draft, round after round, until no step helps.
import bitset { BitSet }
import ./candidates { add_candidates, add_replacements, replace_weakest }
import ./draft { Draft }
import ./grid { Row }
import ./pace { Pace }
import ./reshape { absorb_bundles, merge_bundles, split_bundles, trim_bundles }
import ./terms { Mode, Policy }

pub fn search_from(
  bundles: [BitSet],
  rows: [Row],
  policy: Policy,
  mode: Mode,
  pace: Pace = :patient,
) -> Draft {
  from rows

  search_on(Draft.of(bundles, rows, policy, mode, pace))
}

pub fn search_on(take draft: Draft) -> Draft {
  while improve(edit draft) {}
  draft.finish()
  draft
}

// Runs one round of the search, and returns whether it's worth running another. A later step waits
// until the earlier ones have nothing left to do. Splitting too soon breaks real packs into
// fragments, to mend exceptions that a new bundle would have mended better.
fn improve(edit draft: Draft) -> Bool {
  before = draft.rank()
  add_candidates(edit draft)
  trim_bundles(edit draft)
  if draft.has_gained(before) { return true }

  add_replacements(edit draft)
  if draft.has_gained(before) { return true }

  absorb_bundles(edit draft)
  merge_bundles(edit draft)
  if draft.has_gained(before) { return true }

  split_bundles(edit draft)
  if draft.has_gained(before) { return true }

  replace_weakest(edit draft)
  draft.has_gained(before)
}

// Starts from no bundles. Lenient mode allows every strict plan, so if that doesn't catch up with
// the strict draft, it starts again from there.
pub fn search_leniently(strict: Draft) -> Draft {
  Draft { rows, policy, pace, .. } = strict
  var draft = Draft.new(rows, policy, :lenient, pace), rounds = 0
  var earlier_charge = draft.charge()
  while improve(edit draft) {
    rounds += 1
    if rounds % pace.stretch() != 0 { continue }
    if pace.is_too_far_behind(earlier_charge, draft.charge(), strict.charge()) { break }
    earlier_charge = draft.charge()
  }

  if draft.charge() > strict.charge() {
    if policy.rations_grants() { return search_on(strict.made_lenient(policy)) }
    return search_from(strict.bundles, rows, policy, :lenient, pace)
  }

  draft.finish()
  draft
}
