# Notes

## Open questions about the spec
- **Which draft is limited?** The spec has the table turn weight into draft, so the limit is on that
  one figure, the mean draft. A trimmed ship is deeper at one end, by about half her trim. Where the
  depth of the berth is what matters, the officer has to allow for that in the limit. At step 5
  of README's example the stern is about 7.25 m deep, though the limit is 6.8 m.
- **Does the height of the cargo count?** The spec has the table turn weight into resistance to
  tipping, so the table gives the moment to heel one degree, and pours have no height. The officer
  has to work that column out for the highest centre of gravity expected at each weight.
- **Does the starting condition have to be within limits?** The spec only says "after every pour".
  So a ship may start outside them, as long as the first pour brings her inside.
- **Do the pours into one hold have an order of their own?** The spec gives none, so any pour may
  come at any point.
- **Is giving up good enough for a pour that's too big to fit anywhere?** The spec allows it. On a job
  of more than about 24 different pours, such a pour usually ends in "gave up" and not in "no order
  works". It's listed among those still to pour, but the officer isn't told that more tries won't help.

## Rules that must always hold
1. If I follow a plan, my ship is within every limit after every pour, including the last.
2. A plan has each of my pours exactly once.
3. If I'm told that no order works, then none does. A search that was cut short says that it gave up.
4. The figures come from my table, interpolated between its rows. A weight beyond the table is
   refused, and never guessed at.
5. Rounding never hides a broken limit, and never breaks one that's kept.
6. The table that I'm shown has the plan's pours in order, each with my ship's own figures after it,
   on the right side. The figures that explain a failure are her own too.

## Other rules
- A figure that's exactly at its limit is within it, and a weight that's exactly on the table's first
  or last row is within the table.
- Figures are shown rounded away from zero, so the smallest excess shows as a whole thousandth.
- A start outside the limits is pointed out under the table of steps. With no pours, the plan is
  empty, wherever she starts.
- A weight beyond the table is refused before any limit is looked at.
- A table whose draft falls as the weight rises is refused, as a slip that could hide an overload.
- A job with an unknown or repeated field, or with a number that needs a fourth decimal place, is
  refused.
- So that exact arithmetic can't overflow, weights and the table's moments have to be above 0 and at
  most 10,000,000, positions within 1,000 m, drafts and trim limits from 0 to 1,000 m, and the list
  limit from 0 to 90 degrees.
- Pours with the same hold, weight and position are interchangeable, and are shown once among those
  still to pour.
- The same job always gives the same plan. Of two pours that look equally good, the one that's listed
  first is tried first.
