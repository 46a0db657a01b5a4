// Uses the package on what might come from outside: odd texts, a saved plan and negative numbers.
import bundles { Assignment, Charge, Charges, Limit, Mode, Plan, Settings }

const charges = Charges { per_bundle: 2, per_exception: 1 }

fn odd_texts() -> Map<Text, Set<Text>> {
  var owners = Map<Text, Set<Text>>()
  owners[""] = Set.of(["", " ", "é"])
  owners[" "] = Set.of(["", " ", "é"])
  owners["é"] = Set.of(["", " ", "é", "e"])
  owners
}

fn rebuilt(plan: Plan<Text, Text>) -> Plan<Text, Text> {
  var assignments = Map<Text, Assignment<Text>>()
  for owner, given in plan.assignments {
    assignments[owner] = Assignment {
      bundles: given.bundles,
      added: Set.of(given.added.keys()),
      withheld: Set.of(given.withheld.keys()),
    }
  }

  bundles = plan.bundles.map(bundle => Set.of(bundle.keys()))
  Plan { bundles, assignments, total_charge: plan.total_charge }
}

test "empty, blank and accented texts are all different owners and items" {
  owners = odd_texts()
  plan = bundles.find(owners, charges, each(Mode.all))
  expect plan.bundles == [owners[""]] and plan.total_charge == 3
  expect plan.assignments["é"].added.keys() == ["e"]
}

test "a plan that's rebuilt from its fields is updated as the original is" {
  mode = each(Mode.all)
  plan = bundles.find(odd_texts(), charges, mode)
  items = Set<Text>.of(["", " "])
  joined = rebuilt(plan).updated("e", items, charges, mode)
  expect joined == plan.updated("e", items, charges, mode)

  given = joined.assignments["e"]
  match mode {
    :strict => expect given.bundles.is_empty() and given.added == items and joined.total_charge == 5
    :lenient => {
      expect given.bundles == [0] and given.withheld.keys() == ["é"] and joined.total_charge == 4
    }
  }
}

test "a negative number isn't a charge or a limit, and as a setting it's no limit" {
  expect Charge.of(-1) is none and Charge.of(0) == 0
  expect Limit.of(-1) is none and Limit.of(0) == 0

  plan = bundles.find(odd_texts(), charges, each(Mode.all), Settings { max_bundles: Limit.of(-1) })
  expect plan.bundles.size == 1 and plan.total_charge == 3
}
