// Makes and solves large tables, for the scripts here and in slow/.
import bundles { Charges, Settings }
import random
import tasks

pub fn table_of(owners: Size, items: Size, has: fn(Int, Int) -> Bool) -> Map<Int, Set<Int>> {
  all = List.filled_by(items, item => Int(item))
  Map.of_pairs(
    List.filled_by(owners, owner => (Int(owner), Set.of(all.filter(item => has(owner, item)))))
  )
}

// Gives each owner the same number of random items.
pub fn sparse_table(owners: Size, items: Size, items_each: Size = 10) -> Map<Int, Set<Int>> {
  var rng = random.new(1)
  all = List.filled_by(items, item => Int(item))
  Map.of_pairs(List.filled_by(owners, owner => (Int(owner), Set.of(rng.sample(all, items_each)))))
}

// Returns about this percentage of the items that anyone has.
pub fn share_of(table: Map<Int, Set<Int>>, percent: Int) -> Set<Int> {
  Set.of(table.values().flat_map(items => items.keys())).filter(item => item % 100 < percent)
}

pub data Failed { name: Text, problem: Text }

// Fails if the plan costs over `most`, or finding it goes over the limits. The usual one on time
// leaves room for a machine that's several times slower.
pub fn check_search(
  name: Str,
  owners: Map<Int, Set<Int>>,
  charges: Charges,
  most: Int,
  settings: Settings = Settings {},
  time: Duration = 120s,
) {
  limits = tasks.Limits { cpu: :total(time), memory: 256 << 20 }

  // Lenient mode runs the strict search too.
  plan = tasks.isolated(
    limits,
    () => bundles.find(owners, charges, :lenient, settings),
  ) catch report {
    fail Failed { name, problem: "{report}" }
  }

  if plan.total_charge > most {
    fail Failed { name, problem: "the charge is {plan.total_charge}, over {most}" }
  }
}
