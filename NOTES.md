# Notes

## Open questions about the spec
- **When a bundle is removed, may its owners switch to other bundles?** The spec doesn't say. Rule 3 always holds if they just keep their other bundles. In strict mode it also holds however they switch. In lenient mode, finding an owner's best switch is NP-hard, so the search for it is limited. There that stronger reading is only promised when the search ends with no owner's items in more than 12 bundles, though it's tried for every plan. Promising it always would mean dropping the limit, and then some tables would never finish.
- **How many bundles are "too many" for an exact fit?** The two charges alone decide. There's no cap on the number of bundles.

## Rules that must always hold
1. Every owner ends up with exactly what they had: their bundles, plus what's added, less what's withheld.
2. In strict mode, nobody gets a bundle that holds an item they didn't have.
3. No bundle is kept if removing it would lower the total charge.
4. The total charge is what the plan's bundles and exceptions come to, and nobody is charged for an exception that changes nothing.
5. A plan never costs more than an obvious one: no bundles, a bundle for each different set, or a bundle for each item. A lenient plan never costs more than the strict one.
6. If a bundle costs less than an exception, the plan has no exceptions, even if the search found a cheaper plan that has some.
7. A plan lists its owners in the order they were given, including those who have nothing. Each owner's bundles are listed once each, in ascending order of position.

## Other rules
- The same table, in the same order, always gives the same plan. Another order may give another plan.
- Bundles that save more generally come first.
