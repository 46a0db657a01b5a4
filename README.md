# bundles
Hundreds of kits, subscriptions or job profiles often turn out to be mixtures of a few standard packs. Give this Stet package each owner's items, a charge per bundle and a charge per exception. It returns a small set of bundles, which ones each owner gets, and the items to add or withhold individually.

Add it with `stet add PATH/TO/THIS/FOLDER local/bundles`, and then:

```stet
import local/bundles { Charges }

fn main() {
  var kits = Map<Text, Set<Text>>()
  kits["camper"] = Set.of(["tent", "stove", "mat"])
  kits["climber"] = Set.of(["rope", "helmet"])
  kits["guide"] = Set.of(["tent", "stove", "mat", "rope", "helmet", "radio"])

  plan = bundles.find(kits, Charges { per_bundle: 2, per_exception: 1 }, :strict)
  for bundle in plan.bundles { Console.print(bundle.keys().join(", ")) }

  guide = plan.assignments["guide"]
  Console.print("the guide gets {guide.bundles}, plus {guide.added.keys().join(", ")}")
  Console.print("total charge: {plan.total_charge}")
}
```
```text
tent, stove, mat
rope, helmet
the guide gets [0, 1], plus radio
total charge: 5
```

demo/main.stet compares the two modes. Build and run it with `stet build demo/main.stet -o tmp/demo && tmp/demo`.

## The interface
`find(owners, charges, mode)` returns a `Plan`, and refuses no table.

| Argument | What it is |
|-|-|
| `owners` | A Map from each owner to their Set of items. Both can be texts, numbers or your own key types. |
| `charges` | `per_bundle` is paid once for each bundle, however many owners get it. `per_exception` is paid for each item that's added to one owner, or withheld from one. Both are whole numbers from 0 up, and `Charge.of(n)` checks one that comes from outside. |
| `mode` | With `:strict`, nobody gets a bundle that holds an item they didn't have. With `:lenient` they may, and the item is withheld. |

| In the plan | What it is |
|-|-|
| `bundles` | A List of Sets of items. |
| `assignments[owner]` | The owner's `bundles`, as positions in that list, and the Sets `added` and `withheld`. |
| `total_charge` | What the bundles and exceptions come to. It's an i128, so no charge can overflow it. |
| `exception_count()` | How many exceptions there are in all. |
| `exceptions_saved_by(position)` | How many more there would be without that bundle. |

For fewer bundles, raise `per_bundle`. For an exact fit, make it less than `per_exception`. Giving a bundle to an owner is free, so if bundles are cheap and owners are many, expect bundles of a single item.

## How it searches
It generates candidates by intersecting owners' sets, and chooses those that save the most (src/candidates.stet). It then trims, merges and splits them (src/reshape.stet), and repeats until nothing helps (src/search.stet). Finding the cheapest plan is NP-hard, so it may miss that one. The search only proposes: src/plan.stet works out the exceptions and removes any bundle that doesn't pay, and src/obvious.stet falls back on an obvious plan if that would do better.

bench/main.stet times it on tables that were mixed from known packs. Noise is the share of items that went missing or astray.

| Owners | Items | Packs | Noise | Strict | Lenient |
|-:|-:|-:|-:|-:|-:|
| 300 | 60 | 15 | none | 0.01 s | 0.02 s |
| 500 | 200 | 20 | 2% | 0.3 s | 0.4 s |
| 1,000 | 500 | 50 | 10% | 1 s | 9 s |
| 5,000 | 1,000 | 50 | 1% | 15 s | 19 s |

Time grows roughly with the square of the number of different sets, times the number of different items. Owners with identical sets add little. The shape matters too: 300 owners who each have nearly all of 300 items can take 9 s.

## What's proved
These hold for every plan that `find` returns, whatever the search proposed. The claims are in bundles.stet, and the longer proofs are in src/proofs/.
- The plan has exactly the owners that were given, in that order, and each one's bundles and exceptions reproduce their set.
- Each owner's bundles are listed in ascending order, and none twice.
- In strict mode, nobody gets a bundle that holds an item they didn't have.
- Removing any one bundle would raise the total charge, if its owners kept their other bundles. `exceptions_saved_by` is just how many exceptions that would add.
- The total charge is what the bundles and exceptions come to. Nothing is added that a bundle supplies, and nothing is withheld that none does.
- A plan never costs more than using no bundles, a bundle for each different set, or a bundle for each item. A lenient plan never costs more than the strict one.
- If `per_bundle` is less than `per_exception`, there are no exceptions.

The last two points rest on a comparison in every call. `find` sets the search's plan against a bundle for each set or item, and a lenient plan against the strict one, and returns the other plan if it has to.

The proofs stop at the search, and only cover calls that return. The code is generic, and they're checked with Ints as owners and items. The demo has them checked with Texts too, apart from the comparison of the two modes.

## What's only tested
- Each owner gets the best combination of the plan's bundles, with none to spare, and removing a bundle raises the charge even if its owners switch to others. In lenient mode, that's only promised when the search ends with no owner's items in more than 12 bundles, however many there are in all. Beyond that it's tried, but can miss. Plans are checked against every combination.
- The search's own plan is the one that's returned. In the tests, `find` never has to remove a bundle from it, or fall back on another.
- The search finds good plans. It recovers planted packs, and on tables of four items it nearly always finds the cheapest plan.
- Bundles that save more generally come first, and the same table in the same order gives the same plan.
- Time and memory stay within limits on tables that are hard on the search, and memory grows only in step with the number of items. slow/shapes.stet tries nine shapes over the range of charges. It takes minutes, so it's run by hand.
- `find` ends, and doesn't panic. The indexes and sums that the compiler couldn't prove safe are checked at run time.
