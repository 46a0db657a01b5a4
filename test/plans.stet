// Builds plans that a search would take minutes to find, and times updates to them.
import bundles { Assignment, Charges, Plan, Settings }
import ./tables { Failed }

pub fn fail_unless(name: Str, problem: Str, is_fine: Bool) {
  if not is_fine { fail Failed { name, problem } }
}

// A busy machine can hold up any one run, so the work gets three tries to keep the limit.
pub fn timed(name: Str, limit: Duration, work: fn() -> Plan<Int, Int>) -> Plan<Int, Int> {
  for _ in 0..3 {
    start = Clock.monotonic()
    plan = work()
    elapsed = Clock.monotonic() - start
    Console.print("{name}: {elapsed.ms()} ms")
    if elapsed < limit { return plan }
  }

  fail Failed { name, problem: "it took over {limit}" }
}

// `picks` has each owner's bundles, which come to just their set.
pub fn exact_plan(
  take bundles: List<Set<Int>>,
  picks: [List<Size>],
  charges: Charges,
  settings: Settings,
) -> Plan<Int, Int> {
  var plan = Plan<Int, Int> { bundles, assignments: Map(), total_charge: 0 }
  for owner, given in picks {
    plan.assignments[owner] = Assignment { bundles: given, added: Set(), withheld: Set() }
  }

  plan.total_charge = charges.total(plan.bundles.size, 0) + settings.per_grant * plan.grant_count()
  plan
}

pub fn bundle_each(
  table: Map<Int, Set<Int>>,
  charges: Charges,
  settings: Settings,
) -> Plan<Int, Int> {
  exact_plan(table.values(), List.filled_by(table.size, owner => [owner]), charges, settings)
}
