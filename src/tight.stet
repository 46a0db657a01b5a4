// Rescues an exact fit that's tight: the plan has to be exact, and grants are charged for, but the
// limits only leave room for a bundle for each item, and not one for each set. A search mends an
// exception by giving its owner a bundle, and here it may have no room for that.
import ./draft { Draft }
import ./grid { Row }
import ./rounds { search_from }
import ./starts { Start, one_per_item, one_per_row }
import ./terms { Policy }

// Returns a bundle for each item, if the fit is tight. If a bundle for each set is allowed, or
// grants are free, a draft with an exception that costs no more than the obvious fits always has
// room.
pub fn tight_start(rows: [Row], item_count: Size, policy: Policy) -> Start? {
  if not policy.favors_exact_fit() or policy.per_grant == 0 { return none }
  if one_per_row(rows, policy) is some(start) and start.is_exact { return none }
  start = try one_per_item(rows, item_count, policy)
  if start.is_exact { start } else { none }
}

// Returns an exact fit that costs no more than a bundle for each item. Both modes use it, since a
// lenient search could neither keep an exception nor mend it. So where owners are promised their
// cheapest combinations, none may have a cheaper one with an exception.
pub fn tight_draft(take searched: Draft, start: Start) -> Draft {
  from searched

  Draft { rows, policy, .. } = searched
  singles = start.bundles(rows)
  exact = if searched.is_exact() and searched.charge() <= start.charge {
    searched
  } else {
    search_from(singles, rows, Policy { ..policy, per_exception: Int.max_value() }, :strict)
  }

  if exact.is_exact() and not exact.promises_best_use() { return exact }

  lenient = exact.used_leniently(policy)
  if lenient.is_exact() { return lenient }

  // With a bundle for each item and no others, no exception could tempt anyone. So that's the
  // start.
  var plain = Draft.of(singles, rows, policy, :lenient)
  plain.finish()

  var rebuilt = plain
  for slot in exact.slots().sorted_by(slot => -exact.worth(slot)) {
    var trial = rebuilt
    trial.attempt((edit changed) => { changed.add(exact.bundles[slot]) })
    if trial.is_exact() { rebuilt = trial }
  }

  rebuilt.finish()
  if rebuilt.is_exact() { rebuilt } else { plain }
}
