// Works out a few roles from the systems that each member of staff can use.
import bundles { Charges, Mode, Plan }

fn staff_access() -> Map<Text, Set<Text>> {
  var access = Map<Text, Set<Text>>()
  access["Ana"] = Set.of(["mail", "chat", "wiki", "git", "builds", "logs", "staging"])
  access["Ben"] = Set.of(["mail", "chat", "wiki", "git", "builds", "logs", "staging", "pager"])
  access["Cho"] = Set.of(["mail", "chat", "wiki", "ledger", "invoices", "payroll"])
  access["Dev"] = Set.of(["mail", "chat", "wiki", "git", "builds", "logs"])
  access["Eli"] = Set.of(["git", "builds", "logs", "staging"])
  access["Fay"] = Set.of(["ledger", "invoices", "payroll"])
  access["Gus"] = Set.of(["mail", "chat", "wiki"])
  access
}

fn print_plan(plan: Plan<Text, Text>) {
  for at, bundle in plan.bundles { Console.print("  role {at} = {bundle.keys().join(", ")}") }

  for name, assignment in plan.assignments {
    roles = assignment.bundles.map(at => "role {at}")
    added = assignment.added.map(item => "plus {item}")
    withheld = assignment.withheld.map(item => "without {item}")
    Console.print("  {name}: {(roles + added + withheld).join(", ")}")
  }
}

fn main() {
  charges = Charges { per_bundle: 3, per_exception: 1 }
  for mode in Mode.all {
    plan = bundles.find(staff_access(), charges, mode)
    Console.print("The {mode.name} plan costs {plan.total_charge}.")
    print_plan(plan)

    joined = plan.updated("Hal", Set.of(["mail", "chat", "wiki", "pager"]), charges, mode)
    Console.print("Once Hal joins, it costs {joined.total_charge}.")
  }
}
