# Notes

## Open questions about the spec
- **Does the berth's limit narrow "anywhere within the limits", for a pour that's too big?** It's read
  as the two limits on her trim, or on her list, since those are the ones that have a span. So a pour
  that fits only from a trim which `max_end_draft` forbids isn't called too big. It's left to the
  search, which never plans it, but may give up.

## Rules that must always hold
1. If I follow a plan, my ship is within every limit after every pour, including the last.
2. A plan has each of my pours exactly once.
3. If I'm told that no order works, then none does. A search that was cut short says that it gave up.
4. The figures come from my table, interpolated between its rows. A weight beyond the table is
   refused, and never guessed at.
5. Rounding never hides a broken limit, and never breaks one that's kept.
6. The table that I'm shown has the plan's pours in order, each with my ship's own figures after it,
   on the right side. The figures that explain a failure are her own too.
7. If I follow a plan, neither end is ever deeper than my limit after a pour.
8. A pour is never called too big if any order works.

## Other rules
- The bow's and the stern's drafts come from the exact draft and trim, so they can differ by a
  thousandth from what the rounded columns give. An end that's out of the water has a negative draft.
- A `max_end_draft` of `null` is the same as none.
- Broken limits are named in this order: mean draft, bow, stern, trim, list.
- A pour may be too big for her trim at some weights, and for her list at the rest. The weights are
  whole kilograms, as a job's are.
- Pours into one hold may come in any order.
- A figure that's exactly at its limit is within it, and a weight that's exactly on the table's first
  or last row is within the table.
- Figures are shown rounded away from zero, so the smallest excess shows as a whole thousandth.
- She may start outside her limits, and that's pointed out under the table of steps. With no pours,
  the plan is empty, wherever she starts.
- Cargo has no height, so the officer works out the moment to heel for the highest centre of gravity
  expected at each weight.
- A weight beyond the table is refused before any limit is looked at. A ship that ends outside her
  limits is told that next, and only then is any pour called too big.
- A table whose draft falls as the weight rises is refused, as a slip that could hide an overload.
- A job with an unknown or repeated field, or with a number that needs a fourth decimal place, is
  refused.
- So that exact arithmetic can't overflow, weights and the table's moments have to be above 0 and at
  most 10,000,000, positions within 1,000 m, drafts and the limits on draft and trim from 0 to
  1,000 m, and the list limit from 0 to 90 degrees.
- Pours with the same hold, weight and position are interchangeable. They're shown once, with their
  count, among those that are still to pour or too big.
- The same job always gives the same plan. Of two pours that look equally good, the one that's listed
  first is tried first.
