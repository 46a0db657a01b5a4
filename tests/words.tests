// Lets a test give a case as it's written in words: each word is an owner, and each letter an item.
import bundles { Charge, Charges, Limit, Mode, Plan, Settings }
import /src/letters { letters, owners_of }

pub data Terms { charges: Charges, mode: Mode, settings: Settings }

// The charges are for a bundle, a grant and an exception.
pub fn terms_of(
  charges: [Charge; 3],
  mode: Mode,
  max_per_owner: Limit? = none,
  max_bundles: Limit? = none,
) -> Terms {
  [per_bundle, per_grant, per_exception] = charges
  settings = Settings { per_grant, max_per_owner, max_bundles }
  Terms { charges: Charges { per_bundle, per_exception }, mode, settings }
}

pub fn Terms.find(self, words: Str) -> Plan<Int, Char> {
  bundles.find(owners_of(words.words().list()), @charges, @mode, @settings)
}

pub fn Terms.update(self, plan: Plan<Int, Char>, owner: Int, word: Str) -> Plan<Int, Char> {
  plan.updated(owner, letters(word), @charges, @mode, @settings)
}

fn word_of(items: Set<Char>) -> Text { items.keys().sorted().map(letter => "{letter}").join("") }

// Spells out the plan's bundles, in alphabetical order.
pub fn spelled(plan: Plan<Int, Char>) -> Text { plan.bundles.map(word_of).sorted().join(" ") }

// Spells out an owner's bundles, then what's added and what's withheld, as in "ab cd +e -b".
pub fn given(plan: Plan<Int, Char>, owner: Int) -> Text {
  assignment = plan.assignments[owner]
  var words = assignment.bundles.map(at => word_of(plan.bundles[at])).sorted()
  if not assignment.added.is_empty() { words.push("+{word_of(assignment.added)}") }
  if not assignment.withheld.is_empty() { words.push("-{word_of(assignment.withheld)}") }
  words.join(" ")
}
