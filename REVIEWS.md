# Reviews

## 2027-01-09, at d49abce
I found no wrong answer, and two bugs in speed. Everything was run through a separate caller, made with `stet build`. Charges are given as bundle/grant/exception. In small cases each word is an owner, and each letter an item.

### What I tried
- About 78,000 random tables of up to 14 items, in both modes, each followed by ten updates, against a separate brute-force checker. They had many ties, repeated and empty sets, charges that just break even, and limits at the edge of an exact fit. Sets, totals, limits and cheapest combinations were all as promised, and every grant and bundle paid.
- Past the promise of 12 bundles: 24 lenient plans for 300 owners, with at most 2 each. Every owner still had their cheapest pair.
- Times for up to 5,000 owners, mixed from packs, sparse or sharing nothing, with and without one owner who has every item.
- Records, variants, tuples and lists as owners and items. That caller runs, and its `stet prove` passes.

### Bugs
Both use this table, where each owner has ten random items, and `Charges { per_bundle: 3, per_exception: 1 }`. The times are from a busy four-core machine.

```stet
fn table(owners: Int, items: Size) -> Map<Int, Set<Int>> {
  var rng = random.new(1), table = Map<Int, Set<Int>>()
  all = List.filled_by(items, item => Int(item))
  for owner in 0..owners { table[owner] = Set.of(rng.sample(all, 10)) }
  table
}
```
For a table `t`, `everything` is `Set.of(t.values().flat_map(items => items.keys()))`, as an administrator might have.

**1. One owner who has everything makes a search take minutes, if grants are charged for.**
- Input: `table(500, 1500)` with one more owner of `everything`, and `Settings { per_grant: 1 }`.
- Right: a plan in seconds. The table is small, and the plan that comes back is just a bundle for each set. README.md gives up to 45 s for 5,000 owners with settings, and says that time grows with the square of the sets.
- Seen: 69 s in strict mode, and 140 s in lenient. Without that one owner it takes 0.1 s and 0.2 s. With them but no settings, it takes 0.2 s and 0.7 s. With `max_per_owner: 100` in place of the charge, strict mode takes 17 s.
- It grows much faster than the square. In strict mode `table(300, 1000)` takes 10 s, and I stopped `table(1000, 2500)` after 9 minutes. Without that owner, the latter takes half a second.

**2. An update to a plan for 5,000 owners can take 17 seconds.**
- Input: the plan that `find` returns for `table(5000, 10000)`, with `Settings { per_grant: 1 }`, in either mode. Add one owner of `everything`, on the same terms.
- Right: "With 5,000 owners, an update takes well under a second" (TICKET.md). README.md gives 60 ms as the worst on a plan from a search.
- Seen: 17 s in both modes. On the strict plan for `table(2000, 5000)` it takes 1 s.
- It needs neither settings nor every item. On the lenient plan with no settings, a new owner of `everything.filter(item => item % 10 < 8)` takes 9 s, and with `< 5` takes 1.3 s. It also took 2 s on a strict plan for 5,000 noisy owners of 3,000 small packs.

### For the owner to decide
README.md or NOTES.md names each of these gaps, so I don't count them as bugs.
1. **Leaving `settings` out of an update compiles, and silently breaks a limit or the total.** Take three owners each of abc and de. Make the plan at 1/0/2 with at most 1 per owner, and add abcde without the settings: they get two bundles. Make it at 1/3/2, and add an empty owner without them: the total falls from 20 to 2. Should a plan remember its terms?
2. **An update can keep a bundle whose removal would lower the total, with no other owner switching.** Take bd, ab and ade at 2/1/4, strict, and change the first owner to abde. They get ade and bd, which nobody else has, for a total of 10. They'd pay the same for ade and ab, and without bd the total is 8. SPEC.md says that no such bundle is kept, but NOTES.md reads that as nobody switching, even the updated owner.
3. **One owner's change can take a bundle from others.** Take ef, ef, cd, cd and ab at 3/0/1, strict, and change the first owner to nothing. The second loses their bundle and has e and f added, and cd moves from position 1 to 0, so a stored position goes stale. This is the open question in NOTES.md.
4. **Past 12 bundles, a new owner can do worse than someone with the very same set.** On a lenient plan for 2,000 noisy owners at 1/0/2, with at most 4 each, I added copies of 100 owners. One got four exceptions, where the original has none. Five other plans had no such case.
5. **Thousands of owners with few items in common are slow to search,** as README.md's formula predicts. `table(5000, 10000)` takes over 5 minutes in lenient mode. I stopped 5,000 owners of 20 items each, none shared, at 5/0/1, strict, after 400 s.
