// Improves the bundles that have been chosen. A change is kept only if it makes the draft better.
import bitset { BitSet }
import ./bits { difference, intersection, union }
import ./draft { Draft }
import ./poll { Poll }

// Trims from each bundle the items that do its owners no good, and adds those that would.
pub fn trim_bundles(edit draft: Draft) {
  for slot in draft.slots() {
    fitted = best_fit(draft, slot) else continue
    draft.attempt((edit trial) => trial.put(slot, fitted))
  }
}

// Returns the items that would best suit a bundle's owners, or none if it has just those.
fn best_fit(draft: Draft, slot: Size) -> BitSet? {
  bundle = draft.bundles[slot]
  var poll = Poll.new()
  for row, choice in draft.choices {
    if not choice.picks.has(slot) { continue }
    poll.ask(draft.rows[row], union(difference(choice.supplied, bundle), choice.supplied_twice))
  }

  fitted = poll.best_bundle(draft.mode)
  if fitted.key() == bundle.key() { none } else { fitted }
}

// A step gives up on its costly tries once this many in a row have saved nothing.
const max_vain_tries = 48

// Counts the costly tries of one step.
type Tries { vain_in_a_row: Size = 0 }

// Makes a try, unless it's costly and the step has given up on those.
fn Tries.run(edit self, edit draft: Draft, is_costly: Bool, change: fn(edit Draft)) {
  if not is_costly { return change(edit draft) }
  if @vain_in_a_row == max_vain_tries { return }

  before = draft.charge()
  change(edit draft)
  @vain_in_a_row = if draft.charge() < before { 0 } else { @vain_in_a_row + 1 }
}

// Replaces two bundles with one, where they have much the same owners or much the same items.
// Others are tried too, as long shots, which are costly if either bundle is slow to change.
pub fn merge_bundles(edit draft: Draft) {
  slow = draft.slow_slots()
  var tries = Tries {}
  for slot in draft.sample_of(draft.slots()) {
    for likeness in Likeness.all {
      other = likeness.partner(draft, slot) else continue
      is_costly = (slow.has(slot) or slow.has(other)) and not likeness.is_close(draft, slot, other)
      tries.run(edit draft, is_costly, (edit tried) => merge(edit tried, slot, other, likeness))
    }
  }
}

// What two bundles have in common.
type Likeness = owners | items

fn Likeness.partner(self, draft: Draft, slot: Size) -> Size? {
  if self is :owners { usual_companion(draft, slot) } else { most_alike(draft, slot) }
}

fn Likeness.merged(self, one: BitSet, other: BitSet) -> BitSet {
  if self is :owners { union(one, other) } else { intersection(one, other) }
}

fn Likeness.is_close(self, draft: Draft, slot: Size, other: Size) -> Bool {
  if self is :owners {
    share_most_owners(draft, slot, other)
  } else {
    share_most_items(draft, slot, other)
  }
}

fn share_most_owners(draft: Draft, slot: Size, other: Size) -> Bool {
  both = draft.choices.count(choice => choice.picks.has(slot) and choice.picks.has(other))
  2 * both > draft.choices.count(choice => choice.picks.has(slot) or choice.picks.has(other))
}

fn share_most_items(draft: Draft, slot: Size, other: Size) -> Bool {
  (one, another) = (draft.bundles[slot], draft.bundles[other])
  2 * one.count_shared(another) > union(one, another).count()
}

fn merge(edit draft: Draft, slot: Size, other: Size, likeness: Likeness) {
  merged = likeness.merged(draft.bundles[slot], draft.bundles[other])
  draft.attempt((edit trial) => {
    trial.put(slot, merged)
    trial.remove(other)
    if best_fit(trial, slot) is some(fitted) { trial.put(slot, fitted) }
  })
}

// Returns the bundle that the most owners get along with this one.
fn usual_companion(draft: Draft, slot: Size) -> Size? {
  var shared_owners = List.filled(draft.bundles.size, 0)
  for row, choice in draft.choices {
    if not choice.picks.has(slot) { continue }
    for other in choice.picks { shared_owners[other] += draft.rows[row].weight }
  }

  best_partner(draft, slot, other => shared_owners[other])
}

// Returns the bundle that shares the most items with this one.
fn most_alike(draft: Draft, slot: Size) -> Size? {
  best_partner(draft, slot, other => draft.bundles[slot].count_shared(draft.bundles[other]))
}

fn best_partner(draft: Draft, slot: Size, in_common: fn(Size) -> Int) -> Size? {
  partners = draft.slots().filter(other => other != slot and in_common(other) > 0)
  partners.max_by(other => in_common(other))
}

// Widens every bundle, which may let several take over the work of another between them. Then it
// trims them back.
pub fn absorb_bundles(edit draft: Draft) {
  draft.attempt((edit trial) => {
    for slot in trial.slots() {
      wider = widened(trial, slot) else continue
      if wider.key() != trial.bundles[slot].key() { trial.put(slot, wider) }
    }

    trial.remove_unpaid()
    trim_bundles(edit trial)
  })
}

// Adds to a bundle the items that are common to the owners who'd be worse off without it.
fn widened(draft: Draft, slot: Size) -> BitSet? {
  var common: BitSet? = none
  for row, choice in draft.choices {
    if not (choice.picks.find(slot) is some(at) and choice.savings[at] > 0) { continue }
    items = draft.rows[row].items
    if edit common is some(shared) { shared.retain_all(items) } else { common = items }
  }

  union(try common, draft.bundles[slot])
}

// Cuts bundles in two, where some owners want only a part, or several bundles have a part in
// common.
pub fn split_bundles(edit draft: Draft) {
  are_all_costly = draft.pace.is_every_cut_costly(draft.policy)
  slow = draft.slow_slots()
  var rejected = Set<List<u64>>(), tries = Tries {}
  for slot in draft.sample_of(draft.slots()) {
    // A cut is made in every bundle that holds the part, such as an administrator's.
    is_costly = are_all_costly
      or slow.list()
        .any(other => other != slot and draft.bundles[other].has_all(draft.bundles[slot]))
    tries.run(edit draft, is_costly, (edit tried) => split(edit tried, slot, edit rejected))
  }
}

fn split(edit draft: Draft, slot: Size, edit rejected: Set<List<u64>>) {
  // The part that's cut off may need cutting too, and a whole round for each cut would be slow.
  var whole = slot
  while most_wanted_part(draft, whole) is some(part) {
    if not try_split(edit draft, part, edit rejected) { break }
    whole = draft.bundles.find_where(bundle => bundle.key() == part.key()) else break
  }

  other = most_alike(draft, slot) else return
  shared = intersection(draft.bundles[slot], draft.bundles[other])
  try_split(edit draft, shared, edit rejected)
}

// Hundreds of bundles can have the same part in common. So `rejected` has the parts that were tried
// in vain since the draft last changed.
fn try_split(edit draft: Draft, part: BitSet, edit rejected: Set<List<u64>>) -> ignorable Bool {
  if not rejected.add(part.key()) { return false }
  is_kept = draft.attempt((edit trial) => split_off(edit trial, part))
  if is_kept { rejected.clear() }
  is_kept
}

// Returns the part of a bundle that would save the most exceptions if owners could get it alone.
fn most_wanted_part(draft: Draft, slot: Size) -> BitSet? {
  bundle = draft.bundles[slot]
  var gains = Map<List<u64>, Int>()
  for at, row in draft.rows {
    choice = draft.choices[at]
    if choice.exceptions == 0 or not row.items.has_any(bundle) { continue }

    gain = if choice.picks.has(slot) {
      bundle.count() - bundle.count_shared(row.items)
    } else {
      bundle.count_shared(choice.missing)
    }

    if gain > 0 {
      gains.get_or_insert(intersection(row.items, bundle).key(), 0) += row.weight * gain
    }
  }

  entries = gains.entry_list()
  best = try entries.max_by(entry => entry.value)
  BitSet.of_words(best.key)
}

// Where grants are rationed, every cut sends owners looking for other bundles. A long run of cuts
// then takes most of the search's time, and hardly ever pays.
const max_rationed_cuts = 12

// Makes `part` a bundle, and cuts it out of each bundle that holds all of it. What's left of those
// is cut out of others in turn, since a split often pays only when the same pieces keep turning up.
fn split_off(edit draft: Draft, part: BitSet) {
  var pieces: List<Size> = [draft.add(part)], cuts = 0
  while pieces.pop() is some(piece) {
    if draft.bundles[piece].is_empty() { continue }

    for slot in draft.slots() {
      if slot == piece or not draft.bundles[slot].has_all(draft.bundles[piece]) { continue }
      if cuts == max_rationed_cuts and draft.policy.rations_grants() { return }
      draft.put(slot, difference(draft.bundles[slot], draft.bundles[piece]))
      pieces.push(slot)
      cuts += 1
    }
  }
}
