# bundles
Hundreds of kits, subscriptions or job profiles often turn out to be mixtures of a few standard packs. Give this Stet package each owner's items, a charge per bundle and a charge per exception. It returns a small set of bundles, which ones each owner gets, and the items to add or withhold individually.

Add it with `stet add PATH/TO/THIS/FOLDER local/bundles`, and then:

```stet
import local/bundles { Charges }

fn main() {
  var kits = Map<Text, Set<Text>>()
  kits["camper"] = Set.of(["tent", "stove", "mat"])
  kits["climber"] = Set.of(["rope", "helmet"])
  kits["guide"] = Set.of(["tent", "stove", "mat", "rope", "helmet", "radio"])

  plan = bundles.find(kits, Charges { per_bundle: 2, per_exception: 1 }, :strict)
  for bundle in plan.bundles { Console.print(bundle.keys().join(", ")) }

  guide = plan.assignments["guide"]
  Console.print("the guide gets {guide.bundles}, plus {guide.added.keys().join(", ")}")
  Console.print("total charge: {plan.total_charge}")
}
```
```text
tent, stove, mat
rope, helmet
the guide gets [0, 1], plus radio
total charge: 5
```

demo/main.stet compares the two modes. Build and run it with `stet build demo/main.stet -o tmp/demo && tmp/demo`.

## Keeping a plan small
A *grant* is one bundle given to one owner. Grants are free and unlimited by default, so a little noise can shatter real packs into fragments, and leave one owner with dozens. Pass `Settings` to prevent that. Set any of these, alone or together, in either mode. Each is a whole number from 0 up.

| Setting | What it is | If it's left out |
|-|-|-|
| `per_grant` | The charge for each grant. | 0 |
| `max_per_owner` | The most bundles that any one owner may get. | No limit |
| `max_bundles` | The most bundles in the whole plan. | No limit |

```stet
import local/bundles { Charges, Settings }

fn main() {
  var kits = Map<Text, Set<Text>>()
  kits["camper"] = Set.of(["tent", "stove", "mat"])
  kits["climber"] = Set.of(["rope", "helmet"])
  kits["guide"] = Set.of(["tent", "stove", "mat", "rope", "helmet", "radio"])

  charges = Charges { per_bundle: 2, per_exception: 1 }
  plan = bundles.find(kits, charges, :strict, Settings { max_per_owner: 1 })
  for bundle in plan.bundles { Console.print(bundle.keys().join(", ")) }

  climber = plan.assignments["climber"]
  Console.print("the climber gets {climber.bundles}, plus {climber.added.keys().join(", ")}")
  Console.print("{plan.grant_count()} grants, total charge: {plan.total_charge}")
}
```
```text
tent, stove, mat, rope, helmet, radio
tent, stove, mat
the climber gets [], plus rope, helmet
2 grants, total charge: 6
```

**Use the charge when each grant is work for you,** and you'd accept one more if it saved enough. It's weighed against bundles and exceptions, so it favors fewer and larger grants, but caps nothing, and may take more bundles to get there. Start at the charge for one exception, so that a grant has to save at least two.

**Use a limit when a number mustn't be passed,** such as the roles that an account can hold, or the kits that you can stock. It's kept whatever that costs, and what doesn't fit becomes exceptions. Either limit at 0 gives no bundles. Set a limit here and don't cut a plan down afterward, since the search then picks bundles that suit it.

If the plan that you'd get with no limits keeps the ones that you set, setting them never raises the total. For that, `find` also searches with no limits, which adds that search's time. **A tighter limit can still miss a much cheaper plan,** even one that keeps it.

## Updating one owner
A fresh search may rearrange everyone. When someone joins or changes jobs, give the plan that owner and their whole set instead, with the charges, mode and settings that it was made with. You get a new plan, which can be updated again, and the old one stays as it was.

**An updated plan may cost more than a fresh search or an obvious plan would, and may have exceptions where those have none.** No bundle is made or reshaped, and other owners don't switch, even where that would be cheaper. Search again when the difference is worth the upheaval.

```stet
import local/bundles { Charges }

fn main() {
  var kits = Map<Text, Set<Text>>()
  kits["camper"] = Set.of(["tent", "stove", "mat"])
  kits["climber"] = Set.of(["rope", "helmet"])

  charges = Charges { per_bundle: 1, per_exception: 2 }
  plan = bundles.find(kits, charges, :strict)

  kits["caver"] = Set.of(["rope", "helmet", "lamp", "boots"])
  updated = plan.updated("caver", kits["caver"], charges, :strict)
  caver = updated.assignments["caver"]
  Console.print("the caver gets {caver.bundles}, plus {caver.added.keys().join(", ")}")
  Console.print("updated: {updated.exception_count()} exceptions, charge {updated.total_charge}")

  fresh = bundles.find(kits, charges, :strict)
  Console.print("fresh: {fresh.exception_count()} exceptions, charge {fresh.total_charge}")
}
```
```text
the caver gets [1], plus lamp, boots
updated: 2 exceptions, charge 6
fresh: 0 exceptions, charge 3
```

- A new owner is listed last, and one who's already there keeps their place. An empty set leaves them listed. The set that they already have changes nothing.
- The owner gets their cheapest combination of the bundles, and the rest becomes exceptions.
- **A bundle that stops paying is dropped,** and the later ones move down, so read positions from the updated plan. Its other owners get exceptions in its place. In lenient mode they also lose any grant that only paid beside it. Adding a new owner never drops a bundle.
- **A bundle is also dropped if the total is lower with this owner choosing again without it,** and everyone else keeping their other bundles.
- A plan doesn't record its charges, mode or settings, so `updated` can't tell if you pass others. Its promises only hold if you pass the same.

With 5,000 owners, an update usually takes about a millisecond, and adding an administrator who has all of 10,000 items takes 20 ms. On plans built to be hard, where the owner has 86,000 items or one change drops 5,000 bundles, it takes up to 0.4 s.

## The interface
`find(owners, charges, mode, settings)` returns a `Plan`, and refuses no table.

| Argument | What it is |
|-|-|
| `owners` | A Map from each owner to their Set of items. Both can be texts, numbers or your own key types. |
| `charges` | `per_bundle` is paid once for each bundle, however many owners get it. `per_exception` is paid for each item that's added to one owner, or withheld from one. Both are whole numbers from 0 up, and `Charge.of(n)` checks one that comes from outside. |
| `mode` | With `:strict`, nobody gets a bundle that holds an item they didn't have. With `:lenient` they may, and the item is withheld. |
| `settings` | The charge per grant and the limits, as above. It can be left out. `Limit.of(n)` checks a limit that comes from outside. |

| In the plan | What it is |
|-|-|
| `bundles` | A List of Sets of items. |
| `assignments[owner]` | The owner's `bundles`, as positions in that list, and the Sets `added` and `withheld`. |
| `total_charge` | What the bundles, grants and exceptions come to. It's an i128, so no charge can overflow it. |
| `grant_count()` | How many grants there are in all. |
| `exception_count()` | How many exceptions there are in all. |
| `exceptions_saved_by(position)` | How many more there would be without that bundle, if its owners kept their others. |
| `updated(owner, items, charges, mode, settings)` | The plan with that as the owner's whole set, as above. `settings` can be left out. |

The charges decide how many bundles are too many, unless you set a limit. For fewer, raise `per_bundle`. For an exact fit, make `per_bundle` and `per_grant` together less than `per_exception`, and leave room for a bundle for each different set, or one for each item. If grants are free, bundles are cheap and owners are many, expect bundles of a single item.

## How it searches
It generates candidates by intersecting owners' sets, and chooses those that save the most (src/candidates.stet). It then trims, merges and splits them (src/reshape.stet), and repeats until nothing helps (src/rounds.stet). With a charge per grant or a limit per owner, each owner picks among the bundles (src/choosing/rationed.stet). In a large table, items that nearly everyone has are searched apart from the rest (src/baseline.stet). With limits it also searches without them, and keeps the cheaper plan that fits (src/found.stet). Finding the cheapest plan is NP-hard, so it may miss that one. The search only proposes: src/plan.stet works out the exceptions and removes any grant or bundle that doesn't pay or is over a limit, and src/obvious.stet falls back on an obvious plan if that would do better. An update runs no search: src/choosing/for_update.stet chooses the one owner's bundles, and src/dropping.stet drops any that aren't worth having. For an owner with hundreds of bundles, both use a quicker way to choose (src/choosing/wide.stet).

bench/main.stet times it on tables that were mixed from known packs. Noise is the share of items that went missing or astray. These times are from one core of a busy server, and a quicker machine took less than half as long.

| Owners | Items | Packs | Noise | Strict | Lenient |
|-:|-:|-:|-:|-:|-:|
| 300 | 60 | 15 | none | 0.02 s | 0.06 s |
| 500 | 200 | 20 | 2% | 0.9 s | 1 s |
| 1,000 | 500 | 50 | 10% | 4 s | 25 s |
| 2,000 | 1,000 | 50 | 1% | 6 s | 8 s |
| 5,000 | 1,000 | 50 | 1% | 36 s | 48 s |

Time grows roughly with the square of the number of different sets, times the number of different items. Owners with identical sets add little. The shape matters too:
- **A baseline** of 100 items, that each owner has with a 99% chance, makes the last two rows take up to about twice as long. With a charge per grant it's five to seven times, and a smaller table or a noisier baseline can also cost more.
- **An administrator** who has everything, among 500 owners of ten items each, takes about half a second with a charge per grant, and 1 to 3 s with a limit per owner.
- **Long chains of nested sets are slow.** 1,000 owners who each have one more item than the last take minutes.
- **So are thousands of owners with little in common.** With ten random items each, 3,000 take 25 s in strict mode, and 5,000 can take over a quarter of an hour in lenient mode.

Settings can make it slower, and a limit adds the time of a search without one. At 3 a bundle and 1 an exception, with at most 5 bundles each, a lenient search takes 30 s for the 2,000 owners and three minutes for the 5,000. With settings, 300 owners with no pattern can take two minutes. To keep to that, a search that the settings hold back stops once a round saves under half a percent.

## What's proved
These hold for every plan that `find` returns, whatever the search proposed. The claims are in bundles.stet, and the longer proofs are in src/proofs/.
- The plan has exactly the owners that were given, in that order, and each one's bundles and exceptions reproduce their set.
- Each owner's bundles are listed in ascending order, and none twice.
- In strict mode, nobody gets a bundle that holds an item they didn't have.
- No plan goes over a limit that was set.
- If the plan with no limits keeps the limits that are set, setting them doesn't raise the total.
- Every grant pays: taking it away would add exceptions that cost more than the grant.
- Every bundle pays: removing it would add exceptions that cost more than it and its grants together, if its owners kept their other bundles. `exceptions_saved_by` is just how many exceptions that would add.
- The total charge is what the bundles, grants and exceptions come to, and working it out can't overflow. Nothing is added that a bundle supplies, and nothing is withheld that none does.
- A plan never costs more than using no bundles. Nor does it cost more than a bundle for each different set, or a bundle for each item, with their grants, if that would keep both limits. A lenient plan never costs more than the strict one with the same settings.
- There are no exceptions if `per_bundle` and `per_grant` together are less than `per_exception`, and a bundle for each set or for each item would keep both limits.

The last two points, and the one on limits that are kept anyway, are checked on every call. `find` compares the search's plan with those others, and returns one of them if it has to.

These hold for every update of a plan from `find` or `updated`, given the same charges, mode and settings. The claims are in src/update.stet.
- The updated owner ends up with exactly the new set, and everyone else with exactly what they had. Owners keep their places, and a new one is last.
- The bundles are all from the old plan, unchanged and in the same order. No other owner has one that they didn't have.
- The total charge is what the updated plan's bundles, grants and exceptions come to, and as above, nothing is added or withheld needlessly.
- Every grant and bundle still pays, as above, and both limits are kept.
- Each owner's bundles are still listed in ascending order. In strict mode, nobody gets a bundle that holds an item they don't have.
- Adding a new owner leaves the bundles, and what everyone else gets, just as they were. Giving an owner the set that they have returns the same plan.

The proofs leave these out:
- **Switching.** A bundle "pays" with everyone keeping their other bundles. Removing it might still lower the total if an owner switched to others. It's only tested that the updated owner can't lower it that way.
- **Good choices.** It's only tested that an owner gets their cheapest combination, and that changing one owner's set takes no bundle from others without cause.
- **Time.** They cover calls that return, and don't say how long a call takes.
- **Other types.** They're checked with Ints as owners and items. All but the two that compare one search with another are checked with Texts too.

## What's only tested
- After a search, if no owner's items are in over 12 of the returned plan's bundles, each owner gets their cheapest combination within the limit, and no removal lowers the total even if owners switch. Strict mode keeps that promise at any size, if there's no charge per grant and no limit per owner. Otherwise it's tried, but can miss. Plans are checked against every combination.
- An owner whose set changes gets their cheapest combination of the updated plan's bundles, if their items are in at most 12 of those. Strict mode keeps that promise at any size, if there's no charge per grant and no limit per owner.
- On those same terms, no bundle stays whose removal would lower the total, with that owner choosing again and everyone else keeping their other bundles. Otherwise it's tried, but can miss.
- An update only takes a bundle or a grant from other owners for that reason, or if it has stopped paying. Doing so never raises the total.
- The plan that's returned is a search's own. In the tests, `find` never has to remove anything from it, or fall back on an obvious one.
- The search finds good plans, though the cheapest isn't promised. It recovers planted packs, and on tables of four items it nearly always finds the cheapest plan. On 300 noisy owners of 12 packs, a lenient plan costs at most 5% more than the planted one, with a charge per grant or either limit.
- A program from before there were settings still builds, and gets the same plans, unless its table is large and has a baseline.
- Bundles that save more generally come first, and the same table in the same order gives the same plan.
- Time and memory stay within limits on tables that are hard on the search, and memory grows only in step with the number of items. slow/shapes.stet tries nine shapes over the range of charges, with and without settings. It takes over half an hour, so it's run by hand.
- A baseline makes a search of 2,000 or 5,000 owners take at most three times as long, with no settings or at most 5 bundles each. One administrator among 500 owners takes under ten seconds. slow/baselines.stet has the longer cases, and slow/alone.stet those that need an idle machine.
- A hundred owners are added to a plan for 2,000 or 5,000 in under ten seconds, and an update takes under a second even if the owner has tens of thousands of items, or it drops thousands of bundles.
- `find` and `updated` end, and don't panic. The indexes and sums that the compiler couldn't prove safe are checked at run time.
