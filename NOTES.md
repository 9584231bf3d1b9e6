# Notes

## Open questions about the spec
- **Which draft is limited?** The spec has the table turn weight into draft, so the limit is on that
  one figure, the mean draft. A trimmed ship is deeper at one end, by about half her trim. Where the
  depth of the berth is what matters, the officer has to allow for that in the limit.
- **Does the height of the cargo count?** The spec has the table turn weight into resistance to
  tipping, so the table gives the moment to heel one degree, and pours have no height. The officer
  has to work that column out for the highest centre of gravity expected at each weight.
- **Does the starting condition have to be within limits?** The spec only says "after every pour".
  So a ship may start outside them, as long as the first pour brings her inside.
- **Do the pours into one hold have an order of their own?** The spec gives none, so any pour may
  come at any point.

## Rules that must always hold
1. If I follow a plan, my ship is within every limit after every pour, including the last.
2. A plan has each of my pours exactly once.
3. If I'm told that no order works, then none does. A search that was cut short says that it gave up.
4. The figures come from my table, interpolated between its rows. A weight beyond the table is
   refused, and never guessed at.
5. Rounding never hides a broken limit, and never breaks one that's kept.
