# bundles
Hundreds of kits, subscriptions or job profiles often turn out to be mixtures of a few standard packs. This Stet package finds those packs. You give it each owner's items, and it returns a small set of *bundles*, which ones each owner gets, and the *exceptions*, which are the items to add or withhold individually.

## Finding a plan
In your own project, run `stet add PATH/TO/THIS/FOLDER local/bundles`. Then save this as kits.stet, and run `stet run kits.stet`.

```stet
import local/bundles { Charges }

fn main() {
  var kits = Map<Text, Set<Text>>()
  kits["camper"] = Set.of(["tent", "stove", "mat"])
  kits["climber"] = Set.of(["rope", "helmet"])
  kits["guide"] = Set.of(["tent", "stove", "mat", "rope", "helmet", "radio"])

  plan = bundles.find(kits, Charges { per_bundle: 2, per_exception: 1 }, :strict)
  for bundle in plan.bundles { Console.print(bundle.keys().join(", ")) }

  guide = plan.assignments["guide"]
  Console.print("the guide gets {guide.bundles}, plus {guide.added.keys().join(", ")}")
  Console.print("total charge: {plan.total_charge}")
}
```
```text
tent, stove, mat
rope, helmet
the guide gets [0, 1], plus radio
total charge: 5
```

Owners and items can be texts, numbers or your own key types. In `:strict` mode, nobody gets a bundle that holds an item they didn't have. In `:lenient` mode they may, and the item is withheld. To compare the two, run `stet run demo/main.stet` in this folder.

`per_bundle` is charged once for each bundle, however many owners get it, and `per_exception` for each item that's added to one owner or withheld from one. Raise `per_bundle` to get fewer bundles. `find` looks for a low total, but **it may miss the cheapest plan,** and the same table in another order may give another plan.

| In the plan | What it is |
|-|-|
| `bundles` | A List of Sets of items. |
| `assignments[owner]` | The owner's `bundles`, as positions in that list, and the Sets `added` and `withheld`. |
| `total_charge` | What the plan costs, as an i128. |
| `grant_count()`, `exception_count()` | How many grants and exceptions there are. A *grant* is one bundle given to one owner. |
| `exceptions_saved_by(position)` | How many more exceptions there would be without that bundle, if its owners kept their others. |

## Keeping a plan small
Grants are free and unlimited by default, so noise or cheap bundles can shatter real packs into single items, and leave one owner with dozens of bundles. To prevent that, pass `Settings` after the mode, with any of these fields.

- `per_grant` is a charge for each grant. It favors fewer and larger grants, but caps nothing, and may take more bundles. Start at the charge for one exception.
- `max_per_owner` limits one owner's bundles, and `max_bundles` limits the whole plan's. A limit is kept whatever that costs, and what doesn't fit becomes exceptions, so a limit of 0 gives no bundles. Set it here instead of cutting a plan down afterward, so that the search picks bundles that suit it. **A tight limit can make it miss a much cheaper plan,** even one that keeps the limit.

Charges and limits are whole numbers from 0 up, and `Charge.of(n)` and `Limit.of(n)` check one that comes from outside. **`Limit.of` gives none for a negative number, and `Settings` takes none as no limit,** so test for none if that should be an error.

## Updating one owner
A fresh search may rearrange everyone. When someone joins or changes, call `updated` with their whole set instead. It returns a new plan, in which they have chosen among the existing bundles.

```stet
import local/bundles { Charges, Settings }

fn main() {
  var kits = Map<Text, Set<Text>>()
  kits["camper"] = Set.of(["tent", "stove", "mat"])
  kits["climber"] = Set.of(["rope", "helmet"])

  charges = Charges { per_bundle: 1, per_exception: 2 }
  settings = Settings { max_per_owner: 1 }
  plan = bundles.find(kits, charges, :strict, settings)

  kits["guide"] = kits["camper"].union(kits["climber"])
  updated = plan.updated("guide", kits["guide"], charges, :strict, settings)
  guide = updated.assignments["guide"]
  Console.print("the guide gets {guide.bundles}, plus {guide.added.keys().join(", ")}")

  fresh = bundles.find(kits, charges, :strict, settings)
  Console.print("updated: {updated.total_charge}, fresh: {fresh.total_charge}")
}
```
```text
the guide gets [0], plus rope, helmet
updated: 6, fresh: 3
```

- **Pass the charges, mode and settings that the plan was made with.** A plan doesn't record them, so `updated` can't tell if you pass others, and then its promises don't hold.
- **An updated plan may cost more than a fresh search or an obvious plan, and may have exceptions where those have none,** since no bundle is made and nobody else switches. Search again when the difference is worth the upheaval.
- **Changing an owner can drop a bundle,** if it stops paying, or if the total is lower with that owner choosing again without it. Later bundles move down, so read positions from the new plan. The bundle's other owners get exceptions in its place, and in lenient mode they lose any grant that only paid beside it.

## How long it takes
bench/main.stet times searches of tables that were mixed from known packs. Noise is the share of items that went missing or astray. These times are from one core of a busy server.

| Owners | Items | Packs | Noise | Strict | Lenient |
|-:|-:|-:|-:|-:|-:|
| 300 | 60 | 15 | none | 0.02 s | 0.06 s |
| 500 | 200 | 20 | 2% | 0.9 s | 1 s |
| 1,000 | 500 | 50 | 10% | 4 s | 25 s |
| 5,000 | 1,000 | 50 | 1% | 36 s | 48 s |

Time grows roughly with the square of the number of different sets, times the number of items. **Some searches take much longer.**
- A *baseline* of items that nearly everyone has can double the time, or multiply it by five to seven with a charge per grant. A smaller table or a noisier baseline can be worse.
- Nested sets are slow, and 1,000 owners who each have one more item than the last take minutes.
- Owners with little in common are slow too. With ten random items each, 5,000 can take over a quarter of an hour in lenient mode.
- Settings slow a search, and a limit adds a second search without it. With at most 5 bundles each, the last row can take three minutes, and 300 owners with no pattern can take two. A search that the settings hold back stops once a round saves under half a percent.

An update to a plan for 5,000 owners usually takes about a millisecond, and the hardest known take 0.4 s.

## What's proved
These hold for every plan from `find`, and go on holding through updates that are given the same charges, mode and settings.
- Each owner's bundles and exceptions reproduce their set exactly. Owners stay in the order they were given, with a new one last, and each one's bundles are listed once each, in ascending order.
- In strict mode, nobody gets a bundle that holds an item they don't have.
- No limit is exceeded.
- Every grant and every bundle *pays*: if it were taken away and its owners kept their other bundles, the added exceptions would cost more than was saved. `exceptions_saved_by` counts just those exceptions.
- The total is what the bundles, grants and exceptions come to, and working it out can't overflow. Nothing is added that a bundle supplies, or withheld that none does.

These hold for `find`. Apart from the bound for no bundles, they're checked on every call, and `find` falls back on another plan if it has to.
- A plan never costs more than an *obvious* one that keeps the limits: no bundles, a bundle for each different set, or a bundle for each item.
- If `per_bundle` and `per_grant` together are less than `per_exception`, and either of those last two keeps the limits, there are no exceptions.
- A lenient plan never costs more than the strict one with the same settings.
- If the plan with no limits keeps the ones that you set, setting them doesn't raise the total.

These hold for `updated`.
- The bundles all come from the old plan, unchanged and in order, and no other owner gains one.
- Adding an owner changes no bundle and no other owner. Giving an owner the set that they have changes nothing at all.

The proofs cover calls that return. They're checked with Ints as owners and items, and all but those that compare two searches are checked with Texts too.

## What's only tested
- **Owners make the best use of the bundles.** Each has their cheapest combination, and no removal lowers the total even if they switch. After an update, that goes only for the owner whose set changed. It's promised if none of those owners has items in over 12 of the plan's bundles, or in strict mode with no charge per grant and no limit per owner. Otherwise it can miss. If it ever clashed with the proved rule that limits don't raise the total, this promise would give way, though no such table is known.
- An update takes nothing from other owners except as described above, and doing so never raises the total.
- The search finds good plans by itself, without falling back. It recovers planted packs, and on 300 noisy owners, with a charge per grant or a limit, a lenient plan costs at most 5% more than the planted one.
- The same table in the same order gives the same plan, and bundles that save more generally come first.
- Programs from before there were settings still build, and get the same plans unless their table is large and has a baseline.
- `find` and `updated` end, don't panic, and keep within bounds on time and memory for hard tables.

## A tour of the source
bundles.stet has `find` and its claims. The search only proposes a plan, and proved code then has the last word. These are in src/.

| Where | What it does |
|-|-|
| search.stet, rounds.stet | Improve a draft (draft.stet) by adding intersections of owners' sets (candidates.stet), and by trimming, merging and splitting bundles (reshape.stet). |
| baseline.stet, tight.stet, pace.stet | Handle a baseline, an exact fit with little room, and when to give up. |
| choosing/ | Chooses one owner's bundles. Start at choice.stet. |
| plan.stet, obvious.stet, found.stet | Work out the exceptions, remove what doesn't pay, and keep the cheapest plan. |
| update.stet, dropping.stet | Update one owner. The claims on `updated` are in update.stet. |
| stages.stet, proofs/ | Say how the rules relate, and hold the longer proofs. |
| old_callers/ | Keeps the names that only older programs use. |

NOTES.md lists the rules that a change has to keep. `stet prove` proves the claims, and the tests are in four places.
- A .tests file beside a module tests that module.
- tests/ checks the whole package on small tables, by worked cases and brute force. `stet test` runs both of these kinds.
- test/ has scripts that time the built package on large tables, and run this page's examples. `stet test --scripts` runs them too.
- slow/ has the scripts that take too long for that, or need an idle machine. Each says how to run it by hand.
