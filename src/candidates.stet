// Generates candidate bundles from intersections of what the owners still lack, and chooses among
// them.
import bitset { BitSet }
import ./draft { Draft }
import ./poll { Poll }

// How many times a candidate is filled out before it's judged. Trimming carries on from there.
const max_polls = 4

// `gain` is what the bundle would save its owners.
type Candidate { bundle: BitSet, gain: i128 }

fn gains_more(a: Candidate, b: Candidate) -> Bool { a.gain > b.gain }

// Adds the candidates that lower the charge, best first.
pub fn add_candidates(edit draft: Draft) {
  var queue = Heap.of(generate(draft), gains_more), best_gain: i128 = 0
  while queue.pop(gains_more) is some(candidate) {
    // Much weaker candidates wait for the next round, which knows what's left for them to do.
    if candidate.gain * 2 <= best_gain { return }

    gain = draft.gain(candidate.bundle)
    if gain < candidate.gain {
      queue.push(Candidate { ..candidate, gain }, gains_more)
    } else if draft.attempt((edit trial) => { trial.add(candidate.bundle) }) {
      best_gain = max(best_gain, gain)
    }
  }
}

fn generate(draft: Draft) -> List<Candidate> {
  var candidates = List<Candidate>(), seen = Set<List<u64>>()
  for choice in draft.choices {
    if choice.missing.is_empty() { continue }

    core = best_intersection(draft, choice.missing)
    bundle = common_items(draft, core)
    if seen.add(bundle.key()) { candidates.push(filled_out(draft, bundle)) }
  }

  candidates
}

// Returns the intersection of the rows that have all of `core`.
fn common_items(draft: Draft, core: BitSet) -> BitSet {
  first =
    draft.rows.first_where(row => row.items.has_all(core)) else panic("a core is part of a row")
  var common = first.items
  for row in draft.rows {
    if row.items.has_all(core) { common.retain_all(row.items) }
  }

  common
}

// Where owners lack an item here and there, an intersection is only a fragment of their pack, and
// may not pay though the pack would. So in lenient mode, the owners who'd take it vote on its
// items.
fn filled_out(draft: Draft, take bundle: BitSet) -> Candidate {
  var best = Candidate { gain: draft.gain(bundle), bundle }
  if draft.mode is :strict { return best }

  for _ in 0..max_polls {
    var poll = Poll.new()
    for at, row in draft.rows {
      if draft.gain_for(at, best.bundle) > 0 { poll.ask(row, draft.choices[at].supplied) }
    }

    voted = poll.best_bundle(draft.mode)
    gain = draft.gain(voted)
    if gain <= best.gain { break }
    best = Candidate { bundle: voted, gain }
  }

  best
}

// Intersects `core` with what one row after another lacks, each time taking the row that keeps the
// most of it. Returns the intersection that would supply the most missing items. Unlike a list of
// all pairs, this reaches a bundle that only shows in the overlap of many owners.
fn best_intersection(draft: Draft, take core: BitSet) -> BitSet {
  var others = List.filled_by(draft.rows.size, row => row)
  var best = core, best_supply = 0, owners = 0
  loop {
    size = core.count()
    var closest: Int? = none, most_shared = 0
    others.retain(row => {
      shared = core.count_shared(draft.choices[row].missing)
      if shared == size { owners += draft.rows[row].weight }
      if most_shared < shared < size { (closest, most_shared) = (row, shared) }
      0 < shared < size
    })

    if owners * size > best_supply { (best, best_supply) = (core, owners * size) }
    next = closest else return best
    core.retain_all(draft.choices[next].missing)
  }
}
