// Makes and solves large tables, for the scripts here and in slow/.
import bundles { Charges, Settings }
import tasks

// These leave room for a machine that's several times slower.
const limits = tasks.Limits { cpu: :total(120s), memory: 256 << 20 }

pub fn table_of(owners: Size, items: Size, has: fn(Int, Int) -> Bool) -> Map<Int, Set<Int>> {
  all = List.filled_by(items, item => Int(item))
  Map.of_pairs(
    List.filled_by(owners, owner => (Int(owner), Set.of(all.filter(item => has(owner, item)))))
  )
}

pub data Failed { name: Text, problem: Text }

// Fails if the plan costs over `most`, or finding it goes over the limits.
pub fn check(
  name: Str,
  owners: Map<Int, Set<Int>>,
  charges: Charges,
  most: Int,
  settings: Settings = Settings {},
) {
  // Lenient mode runs the strict search too.
  plan = tasks.isolated(
    limits,
    () => bundles.find(owners, charges, :lenient, settings),
  ) catch report {
    fail Failed { name, problem: "{report}" }
  }

  if plan.total_charge > most {
    fail Failed { name, problem: "the charge is {plan.total_charge}, over {most}" }
  }
}
