// Sets apart the items that nearly everyone has, such as a company's baseline access. If each owner
// lacks one here and there, they all pick dozens of bundles for those items, which every step of a
// search of the whole table has to weigh again.
import bitset { BitSet }
import ./bits { intersection }
import ./draft { Draft }
import ./grid { Row }
import ./reshape { absorb_bundles }
import ./rounds { search_on }
import ./terms { Mode, Policy }

// An item can be in the baseline if this percentage of the rows have it.
const least_share = 85

// A table with fewer rows is quick to search anyway.
const least_rows = 400

// This many rows are too few to slow a search, or to show a pattern.
const few_rows = 15

// The table's columns for some of the items, and the bundles to start a strict search of them from.
pub data Part { items: BitSet, rows: List<Row>, start: List<BitSet> }

pub data Parts { baseline: Part, rest: Part }

// Returns none if there's no baseline that could slow a search.
pub fn parts_of(rows: [Row], item_count: Size) -> Parts? {
  if rows.size < least_rows { return none }

  var counts = List.filled(item_count, 0), common = BitSet.new()
  for row in rows {
    for item in row.items.iter() { counts[item] += 1 }
  }

  for item, count in counts {
    if 100 * count >= least_share * rows.size and not is_explained(item, rows, counts) {
      common.add(item)
    }
  }

  baseline = Part.of(rows, common, halves_of(common.list()))
  if baseline.rows.size <= few_rows { return none }
  rest = Part.of(rows, common.complement(item_count), [])
  if rest.rows.size <= few_rows { none } else { Parts { baseline, rest } }
}

// Returns whether most rows that have some other item lack this one, as a department might. Then
// the two may belong in the same bundles. `counts` has how many rows have each item.
fn is_explained(item: Size, rows: [Row], counts: [Int]) -> Bool {
  var lacking = Map<Size, Int>()
  for row in rows {
    if row.items.has(item) { continue }
    for other in row.items.iter() { lacking.increment(other) }
  }

  lacking.any((other, count) => count > few_rows and 2 * count > counts[other])
}

fn Part.of(rows: [Row], take items: BitSet, take start: List<BitSet>) -> Part {
  var weights = Map<List<u64>, Size>()
  for row in rows {
    weights.get_or_insert(intersection(row.items, items).key(), 0) += row.weight
  }

  Part {
    items,
    rows: weights.map((words, weight) => Row { items: BitSet.of_words(words), weight }),
    start,
  }
}

// Halves the items by each bit of their positions. Someone who lacks just one item gets all the
// others from the halves that don't hold it. From no bundles, a search tends to stick at one for
// each lack.
fn halves_of(items: [Size]) -> List<BitSet> {
  var halves = List<BitSet>(), bit = 1
  while bit < items.size {
    var pair = [BitSet.new(), BitSet.new()]
    for at, item in items { pair[at / bit % 2].add(item) }
    halves.extend(pair)
    bit *= 2
  }

  halves
}

// A baseline that takes no more bundles than this doesn't slow a search of the whole table.
const few_for_a_baseline = 8

// If joining a table's two parts saves more than one part in this many, they're related, and the
// search carries on over the whole table.
const least_joint_gain = 20

// Searches the baseline and the rest separately, and joins their bundles. It's none if that's
// needless, or they're too many. It's also none if grants are rationed, since an owner's picks for
// one part then depend on those for the other.
pub fn Parts.search_apart(
  self,
  rows: [Row],
  policy: Policy,
  mode: Mode,
  search: fn(Part) -> List<BitSet>,
) -> Draft? {
  from rows

  if policy.rations_grants() { return none }
  var bundles = search(@baseline)
  if not (few_for_a_baseline < bundles.size < policy.max_bundles) { return none }
  bundles.append(search(@rest))
  if bundles.size > policy.max_bundles { return none }

  var draft = Draft.of(bundles, rows, policy, mode)
  apart = draft.charge()
  absorb_bundles(edit draft)
  if apart - draft.charge() > apart / least_joint_gain { return search_on(draft) }
  draft.finish()
  draft
}
