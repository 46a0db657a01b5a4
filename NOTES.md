# Notes

## Rules that must always hold
These hold for every plan, whether it's from a search or an update, given the charges, mode and settings that it was made with.
1. Every owner ends up with exactly their set: their bundles, plus what's added, less what's withheld. No table is refused, so what doesn't fit within the limits becomes exceptions.
2. In strict mode, nobody gets a bundle that holds an item they don't have.
3. No plan goes over a limit that the caller set, on one owner's bundles or on the whole plan's.
4. Every grant pays: taking it away would add exceptions that cost more than the grant. Every bundle pays: if its owners kept just their others, that would add exceptions that cost more than the bundle and its grants together. Breaking even isn't enough.
5. The total charge is what the plan's bundles, grants and exceptions come to, and can't overflow. Nobody is charged for an exception that changes nothing.
6. A plan lists its owners in the order they were given, including those who have nothing, and an update lists a new one last. Each owner's bundles are listed once each, in ascending order of position.
7. Those who get to choose make the best use of the bundles. That's every owner in a search, and in an update just the owner whose set changes.
   - Each of them has their cheapest combination within the limit. No bundle stays whose removal would lower the total, with them choosing again and everyone else keeping their other bundles.
   - That's certain if none of them has items in over 12 of the returned plan's bundles. In strict mode it's certain at any size, if there's no charge per grant and no limit per owner. Otherwise it's tried.
   - If this rule ever clashes with rule 10, this one gives way. That could only happen in a lenient search with a charge per grant, where rule 9 applies only because of a bundle for each item. The strict plan for no limits is then returned, though an owner has a cheaper combination with an exception. No such table is known.

These hold for a search.

8. A plan never costs more than an obvious one that keeps both limits: no bundles, a bundle for each different set, or a bundle for each item, each with its grants. A lenient plan never costs more than the strict one with the same settings.
9. If a bundle and a grant together cost less than an exception, and a bundle for each set or for each item would keep both limits, the plan has no exceptions. That holds even if the search found a cheaper plan that has some.
10. If the plan with no limits, on otherwise the same terms, keeps the limits that are set, then a search with them costs no more.

These hold for an update.

11. An update makes and reshapes no bundle, keeps the bundles in order, and gives no other owner a bundle that they didn't have. It takes a bundle or a grant away from them only to keep rule 4 or rule 7. The plan that was passed is unchanged.
12. Giving an owner the set that they already have returns the same plan, even if they have a cheaper combination by then.

## Other rules
- A table with at least 400 different sets may have a baseline: the items that 85% of those sets have, leaving out any that most holders of some other item lack. Its bundles are then mostly apart from the others, unless grants are charged for or limited.
- Limits that the plan without any would keep can still change the plan, to one that costs the same or less.
- Where rule 9 applies only because of a bundle for each item, and grants are charged for, both modes give the same plan, unless one that was found with no limits fits and is cheaper. To keep rule 7 as well, the plan may go without a bundle that would tempt an owner into an exception, and so cost more than another exact fit.
- Where an update leaves several bundles that don't pay, they go one at a time, since dropping one can make another pay. Those that the updated owner picked go first, and then the last in the list. Rule 7 is applied after that, to the last in the list first, and keeps a bundle whose removal would only break even.
- An updated owner keeps the bundles that they had, if those are still allowed, still pay, and no other combination is cheaper. Dropping a bundle under rule 7 comes before that.
- An updated lenient plan may cost more than a strict plan that had the same updates.
