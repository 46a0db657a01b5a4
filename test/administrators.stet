// Times searches of small tables in which a few owners have very many items, in the built package.
import bundles { Charges, Settings }
import ./tables { check, share_of, sparse_table }

const usual = Charges { per_bundle: 3, per_exception: 1 }

fn main() {
  var table = sparse_table(500, 1500)
  table[500] = share_of(table, 100)
  check("one has everything, and grants cost", table, usual, 2004, Settings { per_grant: 1 }, 10s)
  check(
    "one has everything, and 100 each",
    table,
    usual,
    1503,
    Settings { max_per_owner: 100 },
    10s,
  )
}
