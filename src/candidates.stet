// Generates candidate bundles from intersections of what the owners still lack, and chooses among
// them.
import bitset { BitSet }
import ./draft { Draft }
import ./grid { Row }
import ./poll { Poll }
import ./reshape { trim_bundles }

// How many times a candidate is filled out before it's judged. Trimming carries on from there.
const max_polls = 4

// A full plan refuses nearly every candidate, so a round ends once it has refused this many.
const max_refusals = 32

// `gain` is what the bundle would save its owners.
type Candidate { bundle: BitSet, gain: i128 }

fn gains_more(a: Candidate, b: Candidate) -> Bool { a.gain > b.gain }

// Adds the candidates that lower the charge, best first.
pub fn add_candidates(edit draft: Draft) { add_best(edit draft, generate(draft)) }

// Adds bundles that owners would take in place of their weakest pick, or two, or all. That's the
// only way to help those who are at their limit, and to save a grant.
pub fn add_replacements(edit draft: Draft) {
  if not draft.policy.rations_grants() { return }
  cores = [1, 2, draft.bundles.size].flat_map(given_up => lacking_cores(draft, given_up))
  add_best(edit draft, candidates_from(draft, cores))
}

// Where the plan is full, tries other bundles in place of its weakest few. One swap at a time can't
// mend a pack that's in fragments, while another has no bundle at all.
pub fn replace_weakest(edit draft: Draft) {
  for count in [1, 2, 4] {
    if not draft.is_full() { return }
    weakest = draft.slots().sorted_by(slot => draft.worth(slot))
    draft.attempt((edit trial) => {
      for slot in weakest.first_items(count) { trial.remove(slot) }
      trim_bundles(edit trial)
      for _ in 0..count {
        add_best(edit trial, candidates_from(trial, lacking_cores(trial, 0)))
        trim_bundles(edit trial)
      }
    })
  }
}

fn add_best(edit draft: Draft, take candidates: List<Candidate>) {
  // Where grants are rationed, a round takes longer to prepare, so it uses more of its candidates.
  weakness = if draft.policy.rations_grants() { 8 } else { 2 }
  before = draft.rank()
  var queue = Heap.of(candidates, gains_more), best_gain: i128 = 0, refused = 0
  while queue.pop(gains_more) is some(candidate) {
    // Much weaker candidates wait for the next round, which knows what's left for them to do.
    // That's unless too little has been gained for there to be one.
    is_weak = candidate.gain * weakness <= best_gain
    if candidate.gain == 0 or (is_weak and draft.has_gained(before)) { return }

    gain = draft.gain(candidate.bundle)
    if gain < candidate.gain {
      queue.push(Candidate { ..candidate, gain }, gains_more)
    } else if draft.attempt((edit trial) => { trial.add(candidate.bundle) }) {
      best_gain = max(best_gain, gain)
    } else if draft.is_full() {
      refused += 1
      if refused == max_refusals { return }
    }
  }
}

fn generate(draft: Draft) -> List<Candidate> {
  lacking = draft.choices.map(choice => choice.missing)
  candidates_from(
    draft,
    seeds_of(draft, lacking).map(seed => best_intersection(draft.rows, lacking, seed)),
  )
}

// Returns intersections of what owners would lack if each gave up this many picks. All that one
// owner would lack is there too, since they may not be able to get the rest from another bundle.
fn lacking_cores(draft: Draft, given_up: Int) -> List<BitSet> {
  lacking = List.filled_by(draft.rows.size, row => {
    choice = draft.choices[row]
    strongest = List.filled_by(choice.picks.size, at => at).sorted_by(at => -choice.savings[at])
    var items = copy draft.rows[row].items
    for at in strongest[..max(strongest.size - given_up, 0)] {
      items.remove_all(draft.bundles[choice.picks[at]])
    }

    items
  })

  seeds = seeds_of(draft, lacking)
  seeds.map(seed => best_intersection(draft.rows, lacking, seed)) + seeds
}

fn candidates_from(draft: Draft, cores: [BitSet]) -> List<Candidate> {
  var candidates = List<Candidate>(), seen = Set<List<u64>>()
  for core in cores {
    bundle = common_items(draft, core)
    if seen.add(bundle.key()) { candidates.push(filled_out(draft, bundle)) }
  }

  candidates
}

// `lacking` has some items of each row. Returns those to make candidates from.
fn seeds_of(draft: Draft, lacking: [BitSet]) -> List<BitSet> {
  draft.sample_of(lacking.filter(items => not items.is_empty()))
}

// Returns the intersection of the rows that have all of `core`.
fn common_items(draft: Draft, core: BitSet) -> BitSet {
  first =
    draft.rows.first_where(row => row.items.has_all(core)) else panic("a core is part of a row")
  var common = first.items
  for row in draft.rows {
    if row.items.has_all(core) { common.retain_all(row.items) }
  }

  common
}

// Where owners lack an item here and there, an intersection is only a fragment of their pack, and
// may not pay though the pack would. So in lenient mode, the owners who'd take it vote on its
// items.
fn filled_out(draft: Draft, take bundle: BitSet) -> Candidate {
  var best = Candidate { gain: draft.gain(bundle), bundle }
  if draft.mode is :strict { return best }

  for _ in 0..max_polls {
    var poll = Poll.new()
    for at, row in draft.rows {
      if draft.gain_for(at, best.bundle) > 0 { poll.ask(row, draft.choices[at].supplied) }
    }

    voted = poll.best_bundle(draft.mode)
    gain = draft.gain(voted)
    if gain <= best.gain { break }
    best = Candidate { bundle: voted, gain }
  }

  best
}

// Intersects `core` with what one row after another lacks, each time taking the row that keeps the
// most of it. Returns the intersection that would supply the most missing items. Unlike a list of
// all pairs, this reaches a bundle that only shows in the overlap of many owners.
fn best_intersection(rows: [Row], lacking: [BitSet], take core: BitSet) -> BitSet {
  var others = List.filled_by(rows.size, row => Overlap { row, shared: Int.max_value() })
  var best = core, best_supply = 0, owners = 0
  loop {
    size = core.count()
    var closest: Int? = none, most_shared = 0
    for edit other in others {
      // The core only shrinks, so a row that shared no more than the closest one still doesn't.
      if other.shared <= most_shared { continue }

      other.shared = core.count_shared(lacking[other.row])
      if other.shared == size { owners += rows[other.row].weight }
      if most_shared < other.shared < size { (closest, most_shared) = (other.row, other.shared) }
    }

    others.retain(other => 0 < other.shared < size)
    if owners * size > best_supply { (best, best_supply) = (core, owners * size) }
    next = closest else return best
    core.retain_all(lacking[next])
  }
}

// `shared` is how much of the core a row lacked, when that was last counted.
type Overlap { row: Size, shared: Int }
