# Reviews

## 2027-01-09, at d49abce
I found no wrong answer, and two bugs in speed. Everything was run through a separate caller, made with `stet build`. Charges are given as bundle/grant/exception. In small cases each word is an owner, and each letter an item.

### What I tried
- About 78,000 random tables of up to 14 items, in both modes, each followed by ten updates, against a separate brute-force checker. They had many ties, repeated and empty sets, charges that just break even, and limits at the edge of an exact fit. Sets, totals, limits and cheapest combinations were all as promised, and every grant and bundle paid.
- Past the promise of 12 bundles: 24 lenient plans for 300 owners, with at most 2 each. Every owner still had their cheapest pair.
- Times for up to 5,000 owners, mixed from packs, sparse or sharing nothing, with and without one owner who has every item.
- Records, variants, tuples and lists as owners and items. That caller runs, and its `stet prove` passes.

### Bugs
Both use this table, where each owner has ten random items, and `Charges { per_bundle: 3, per_exception: 1 }`. The times are from a busy four-core machine.

```stet
fn table(owners: Int, items: Size) -> Map<Int, Set<Int>> {
  var rng = random.new(1), table = Map<Int, Set<Int>>()
  all = List.filled_by(items, item => Int(item))
  for owner in 0..owners { table[owner] = Set.of(rng.sample(all, 10)) }
  table
}
```
For a table `t`, `everything` is `Set.of(t.values().flat_map(items => items.keys()))`, as an administrator might have.

**1. One owner who has everything makes a search take minutes, if grants are charged for.**
- Input: `table(500, 1500)` with one more owner of `everything`, and `Settings { per_grant: 1 }`.
- Right: a plan in seconds. The table is small, and the plan that comes back is just a bundle for each set. README.md gives up to 45 s for 5,000 owners with settings, and says that time grows with the square of the sets.
- Seen: 69 s in strict mode, and 140 s in lenient. Without that one owner it takes 0.1 s and 0.2 s. With them but no settings, it takes 0.2 s and 0.7 s. With `max_per_owner: 100` in place of the charge, strict mode takes 17 s.
- It grows much faster than the square. In strict mode `table(300, 1000)` takes 10 s, and I stopped `table(1000, 2500)` after 9 minutes. Without that owner, the latter takes half a second.

**2. An update to a plan for 5,000 owners can take 17 seconds.**
- Input: the plan that `find` returns for `table(5000, 10000)`, with `Settings { per_grant: 1 }`, in either mode. Add one owner of `everything`, on the same terms.
- Right: "With 5,000 owners, an update takes well under a second" (TICKET.md). README.md gives 60 ms as the worst on a plan from a search.
- Seen: 17 s in both modes. On the strict plan for `table(2000, 5000)` it takes 1 s.
- It needs neither settings nor every item. On the lenient plan with no settings, a new owner of `everything.filter(item => item % 10 < 8)` takes 9 s, and with `< 5` takes 1.3 s. It also took 2 s on a strict plan for 5,000 noisy owners of 3,000 small packs.

### For the owner to decide
README.md or NOTES.md names each of these gaps, so I don't count them as bugs.
1. **Leaving `settings` out of an update compiles, and silently breaks a limit or the total.** Take three owners each of abc and de. Make the plan at 1/0/2 with at most 1 per owner, and add abcde without the settings: they get two bundles. Make it at 1/3/2, and add an empty owner without them: the total falls from 20 to 2. Should a plan remember its terms?
2. **An update can keep a bundle whose removal would lower the total, with no other owner switching.** Take bd, ab and ade at 2/1/4, strict, and change the first owner to abde. They get ade and bd, which nobody else has, for a total of 10. They'd pay the same for ade and ab, and without bd the total is 8. SPEC.md says that no such bundle is kept, but NOTES.md reads that as nobody switching, even the updated owner.
3. **One owner's change can take a bundle from others.** Take ef, ef, cd, cd and ab at 3/0/1, strict, and change the first owner to nothing. The second loses their bundle and has e and f added, and cd moves from position 1 to 0, so a stored position goes stale. This is the open question in NOTES.md.
4. **Past 12 bundles, a new owner can do worse than someone with the very same set.** On a lenient plan for 2,000 noisy owners at 1/0/2, with at most 4 each, I added copies of 100 owners. One got four exceptions, where the original has none. Five other plans had no such case.
5. **Thousands of owners with few items in common are slow to search,** as README.md's formula predicts. `table(5000, 10000)` takes over 5 minutes in lenient mode. I stopped 5,000 owners of 20 items each, none shared, at 5/0/1, strict, after 400 s.

## 2027-01-09, at 5cb60c4
A second review, of what the first didn't try. I found no wrong answer, and one more bug in speed. The code hasn't changed since the first, so its bugs and questions still stand. Everything was run through a separate caller, made with `stet add` and `stet build`, and the notation is as above.

### What I tried
- About 19,000 random tables in both modes, each followed by 40 updates, against a separate brute-force checker. They had up to several hundred items, many repeated owners, and charges up to about 2^61. Sets, totals, limits and cheapest combinations were all as promised, and every grant and bundle paid.
- Tables mixed from known packs, of up to 500 owners, under eight or nine choices of charges and settings. With 1% or 5% noise, no lenient plan cost over 15% more than the planted one. With none, only the gap in point 1 below put a plan over 30% above it.
- About 15,000 tables without noise, each solved again with limits that its first plan already kept.
- Times for 20 shapes, with and without settings. They included hierarchies, tiers, long tails, very large packs and 100,000 owners with repeated sets.
- Eight searched plans for 5,000 owners. Each had 300 ordinary updates, and then every owner was emptied in turn. The slowest update took 14 ms, and each plan ended with no bundles and a total of 0.
- Empty, blank and accented texts as owners and items, and updating a plan that was rebuilt from its fields, as a saved one would be.

### Bug
**A pack that nearly everyone has, with a little noise, makes a search take minutes.** A company's baseline access would be such a pack. This is README.md's table of 5,000 owners, from bench/planted.stet, plus 100 items that each owner has with a chance of 99%.

```stet
var table = copy plant(Recipe { owners: 5000, items: 1000, packs: 50, noise: 0.01 }, 1).owners
var rng = random.new(2)
for owner in 0..5000 {
  for item in 1000..1100 {
    if not rng.chance(0.01) { table[owner].add(item) }
  }
}
```
- Input: that table at 10/0/1 with no settings, or at 3/0/1 with at most 5 per owner.
- Right: a plan in about half a minute, or about a minute with settings. README.md gives 15 s strict, 19 s lenient and up to 45 s with settings, and says that time grows with the square of the sets, times the items. The pack takes the sets from 3,887 to 4,674 and adds a tenth to the items, so that predicts 1.6 times as long. README.md does say that shape matters, but its example is 300 owners in 9 s.
- Seen: 10 to 12 times as long, as below. The plans' bundles and totals looked reasonable. Other runs shared the four cores, and the strict search took 155 s with them idle.

| Terms | Without the pack | With it |
|-|-:|-:|
| 10/0/1, strict | 15 s | 184 s |
| 10/0/1, lenient | 19 s | 220 s |
| 3/0/1, lenient, at most 5 per owner | 14 s | 167 s |

It takes both the pack and its noise. If everyone has all 100 items, the first two rows take 22 s and 32 s.

### For the owner to decide
README.md or NOTES.md names each of these gaps, so I don't count them as bugs.
1. **Setting `max_bundles` to just what an exact fit needs can lose that fit, and multiply the total.** NOTES.md says only that a limit "may change the plan", and README.md advises setting one. Should `find` never do worse than its plan without the limit, where that plan keeps it?
   - Take abcd, abcd, abcd, acd and bcd at 1/0/10, strict. With no limit, the bundles are acd and bcd, with no exceptions: total 2. With at most 2 in the plan, they're cd and ab, with two exceptions: total 22. With a hundred times the owners, it's 2 against 2,002.
   - Lenient mode does it too. Take abcfg, abcef, abdeg, abceg, bcdefg and acdeg at 1/0/10. With no limit there are four bundles, for a total of 4. With at most 4, the total is 24.
   - On the tables without noise, a limit equal to the first plan's number of bundles raised the total in 8% of plans, and more than doubled it in 1%. On 3 of 100 tables of 300 owners mixed from 15 packs, at 1/0/2, strict, at most 15 took the total from 15 to between 251 and 373.
2. **A long chain of nested sets takes minutes.** Give owner n the items 0 to n, for 1,000 owners, at 1/0/2. That takes 70 s in strict mode and 147 s in lenient, and the plan has as many bundles as owners. Doubling the owners takes about ten times as long, close to what README.md's formula predicts.
