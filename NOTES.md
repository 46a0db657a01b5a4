# Notes

## Open questions about the spec
- Which gives way, if rule 15 ever clashes with rules 6 to 8? It would take a lenient search with a charge per grant, where rule 7 applies only because of a bundle for each item. The strict plan for no limits would have to fill `max_bundles`, and leave an owner a cheaper combination that has an exception. No such table is known. On one, the strict plan is returned, which keeps all but rule 8.

## Rules that must always hold
Rules 6 to 8 and 15 are about a fresh search. The others hold for an updated plan too, given the charges, mode and settings that it was made with.
1. Every owner ends up with exactly what they had: their bundles, plus what's added, less what's withheld. No table is refused, so what doesn't fit within the limits becomes exceptions.
2. In strict mode, nobody gets a bundle that holds an item they didn't have.
3. No plan goes over a limit that the caller set, on one owner's bundles or on the whole plan's.
4. Every grant pays: taking it away would add exceptions that cost more than the grant. Every bundle pays: if its owners kept just their others, that would add exceptions that cost more than the bundle and its grants together. Breaking even isn't enough.
5. The total charge is what the plan's bundles, grants and exceptions come to, and can't overflow. Nobody is charged for an exception that changes nothing.
6. A plan never costs more than an obvious one that keeps both limits: no bundles, a bundle for each different set, or a bundle for each item, each with its grants. A lenient plan never costs more than the strict one with the same settings.
7. If a bundle and a grant together cost less than an exception, and a bundle for each set or for each item would keep both limits, the plan has no exceptions. That holds even if the search found a cheaper plan that has some.
8. If no owner's items are in over 12 of the returned plan's bundles, each owner has their cheapest combination within the limit, and no removal lowers the total even if owners switch. In strict mode that holds at any size, if there's no charge per grant and no limit per owner.
9. A plan lists its owners in the order they were given, including those who have nothing. Each owner's bundles are listed once each, in ascending order of position.
10. A program that was written before there were settings still builds, and gets the same plans, as fast. Where speed needs it, a large table's plan may differ, but its total may be at most 5% higher.
11. After an update, that owner has exactly the new set, and everyone else has exactly what they had. A new owner is listed last, and the others keep their places. The plan that was passed is unchanged.
12. An update makes and reshapes no bundle, keeps the bundles in order, and gives no other owner a bundle that they didn't have. It takes a bundle or a grant away from them only to keep rule 4 or rule 16.
13. The updated owner has their cheapest combination of the updated plan's bundles, if their items are in at most 12 of those. In strict mode that holds at any size, if there's no charge per grant and no limit per owner.
14. Giving an owner the set that they already have returns the same plan, even if they have a cheaper combination by then.
15. If the plan with no limits, on otherwise the same terms, keeps the limits that are set, then a search with them costs no more.
16. When an owner's set changes, no bundle stays whose removal would lower the total, with that owner choosing again and everyone else keeping their other bundles. That's certain wherever rule 13 is, and otherwise it's tried.

## Other rules
- The same table, in the same order, always gives the same plan. Another order may give another plan.
- A table with at least 400 different sets may have a baseline: the items that 85% of those sets have, leaving out any that most holders of some other item lack. Its bundles are then mostly apart from the others, unless grants are charged for or limited.
- After a fresh search, bundles that save more, after the charge for their grants, generally come first.
- Limits that the plan without any would keep can still change the plan, to one that costs the same or less.
- Where rule 7 applies only because of a bundle for each item, and grants are charged for, both modes give the same plan, unless one that was found with no limits fits and is cheaper. To keep rule 8 as well, the plan may go without a bundle that would tempt an owner into an exception, and so cost more than another exact fit.
- In an update, only the updated owner switches. So it may keep a bundle that a fresh search would drop by having others switch. It also keeps one whose removal under rule 16 would only break even.
- Where an update leaves several bundles that don't pay, they go one at a time, since dropping one can make another pay. Those that the updated owner picked go first, and then the last in the list. Rule 16 is applied after that, to the last in the list first.
- An updated owner keeps the bundles that they had, if those are still allowed, still pay, and no other combination is cheaper. Rule 16 comes before that.
- An updated lenient plan may cost more than a strict plan that had the same updates.
