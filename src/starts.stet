// The obvious plans that a search can start from: a bundle for each row, or one for each item.
// Where that's more than the limit allows, only those that save the most are kept.
import bitset { BitSet }
import ./grid { Row }
import ./terms { Policy }

type Kind = per_row | per_item

// `kept` has the rows or the items that get a bundle.
pub type Start {
  kind: Kind,
  kept: List<Size>,
  pub readonly charge: i128,
  pub readonly is_exact: Bool,
}

// Returns none if owners may not have a bundle.
pub fn one_per_row(rows: [Row], policy: Policy) -> Start? {
  if policy.max_per_owner == 0 { return none }
  Start.of(:per_row, rows.map(row => Use { grants: row.weight, items: row.items.count() }), policy)
}

// Returns none if some owner may not have a bundle for each of their items.
pub fn one_per_item(rows: [Row], item_count: Size, policy: Policy) -> Start? {
  if rows.any(row => row.items.count() > policy.max_per_owner) { return none }

  var demand = List.filled(item_count, Use { grants: 0, items: 1 })
  for row in rows {
    for item in row.items.iter() { demand[item].grants += row.weight }
  }

  Start.of(:per_item, demand, policy)
}

// How many owners would get a bundle, and how many items it would hold.
type Use { grants: Size, items: Size }

fn Start.of(kind: Kind, demand: [Use], policy: Policy) -> Start {
  var kept = List.filled_by(demand.size, at => Size(at)).filter(at => demand[at].items > 0)
  if kept.size > policy.max_bundles {
    kept.sort_by(at => -demand[at].grants * policy.net_saving(demand[at].items))
    kept.truncate(policy.max_bundles)
  }

  exceptions =
    demand.sum(use => use.grants * use.items) - kept.sum(at => demand[at].grants * demand[at].items)
  charge = policy.total(kept.size, kept.sum(at => demand[at].grants), exceptions)
  Start { kind, kept, charge, is_exact: exceptions == 0 }
}

// A BitSet is as long as its last item, so these are only made for a start that's used.
pub fn Start.bundles(self, rows: [Row]) -> List<BitSet> {
  @kept.map(at => if @kind is :per_row { rows[at].items } else { BitSet.of([at]) })
}
