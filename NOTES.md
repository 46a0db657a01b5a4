# Notes

## Open questions about the spec
None.

## Rules that must always hold
1. Every owner ends up with exactly what they had: their bundles, plus what's added, less what's withheld. No table is refused, so what doesn't fit within the limits becomes exceptions.
2. In strict mode, nobody gets a bundle that holds an item they didn't have.
3. No plan goes over a limit that the caller set, on one owner's bundles or on the whole plan's.
4. Every grant pays: taking it away would add exceptions that cost more than the grant. Every bundle pays: if its owners kept just their others, that would add exceptions that cost more than the bundle and its grants together. Breaking even isn't enough.
5. The total charge is what the plan's bundles, grants and exceptions come to, and can't overflow. Nobody is charged for an exception that changes nothing.
6. A plan never costs more than an obvious one that keeps both limits: no bundles, a bundle for each different set, or a bundle for each item, each with its grants. A lenient plan never costs more than the strict one with the same settings.
7. If a bundle and a grant together cost less than an exception, and a bundle for each set or for each item would keep both limits, the plan has no exceptions. That holds even if the search found a cheaper plan that has some.
8. If no owner's items are in over 12 of the returned plan's bundles, each owner has their cheapest combination within the limit, and no removal lowers the total even if owners switch. In strict mode that holds at any size, if there's no charge per grant and no limit per owner.
9. A plan lists its owners in the order they were given, including those who have nothing. Each owner's bundles are listed once each, in ascending order of position.
10. A program that was written before there were settings still builds, and gets the same plans, as fast.

## Other rules
- The same table, in the same order, always gives the same plan. Another order may give another plan.
- Bundles that save more, after the charge for their grants, generally come first.
- A limit may change the plan even if the plan without it would have kept it.
- Where rule 7 applies only because of a bundle for each item, and grants are charged for, both modes give the same plan. To keep rule 8 as well, it may go without a bundle that would tempt an owner into an exception, and so cost more than another exact fit.
