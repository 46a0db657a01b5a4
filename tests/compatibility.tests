// Uses the package as older programs do, including the names in src/old_callers/. They have to
// build unchanged, and get the same plans.
import bundles { Charges, Mode, Plan, Policy, Settings }
import ./problems { crowded_problem, random_problem }

type Solver { find: fn(Map<Int, Set<u8>>, Charges, Mode) -> Plan<Int, u8> }

// A pattern has to list every field, so a new one in any of these records would break this.
test "the records can be taken apart, and `find` can be stored" {
  owners = Map.of_pairs([(0, Set<u8>.of([1, 2, 3]))])
  charges = Charges { per_bundle: 2, per_exception: 1 }
  solver = Solver { find: bundles.find }

  Charges { per_bundle, per_exception } = charges
  Plan { bundles: found, assignments, total_charge } = solver.find(owners, charges, :strict)
  bundles.Assignment { bundles: given, added, withheld } = assignments[0]
  expect total_charge == per_bundle * found.size + per_exception * (added.size + withheld.size)
  expect total_charge == charges.total(given.size, 0)
}

// A caller's own claims may name any of these.
pub fn find_as_before(owners: Map<Int, Set<u8>>, charges: Charges) -> Plan<Int, u8> {
  claim result.is_settled(owners, charges, :strict)
  claim result.is_charged_fairly(charges)
  claim result.needs_every_bundle(owners, charges)
  claim result.has_only_paying_bundles(charges)
  claim if owners.is_empty() { result.matches_exact_fit(0, charges) }

  proof bundles.lenient_costs_no_more(owners, charges)
  bundles.find(owners, charges, :strict)
}

test "a policy says whether it has settings" {
  charges = Charges { per_bundle: 2, per_exception: 1 }
  settings =
    each(Settings { per_grant: 1 }, Settings { max_per_owner: 0 }, Settings { max_bundles: 0 })
  expect Policy.of(charges, settings).has_settings() and not Policy.of(charges).has_settings()
}

test "hundreds of plans are just as they were, down to their order" {
  mode = each(Mode.all)
  var fingerprint: u64 = 0
  for seed in 0..150 {
    for problem in [random_problem(u32(seed), mode, 30, 24), crowded_problem(u32(seed), mode)] {
      for byte in "{problem.solve()}".bytes { fingerprint = fingerprint *% 31 +% u64(byte) }
    }
  }

  expect fingerprint == if mode is :strict { 5530816387597724713 } else { 7082219661580034861 }
}

test "owners can be borrowed texts, in a search and in an update" {
  owners = Map<Str, Set<u8>>.of_pairs([("ana", Set<u8>.of([1, 2, 3]))])
  charges = Charges { per_bundle: 2, per_exception: 1 }
  joined = bundles.find(owners, charges, :strict).updated("ben", owners["ana"], charges, :strict)
  expect joined.assignments["ben"].bundles == [0]
}
