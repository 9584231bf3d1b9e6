# Notes

## Open questions about the spec
- **Do characters with no width count as white space in a hold's name?** White space is taken to be
  Unicode's, which has tabs, line breaks and the no-break spaces U+00A0, U+2007 and U+202F. It doesn't
  have the zero-width U+200B or U+FEFF, so a name with one of those is another hold.
- **May `--max-tries N` allow a quarter more than N?** A job that N tries planned before has to keep its
  order, so the first search keeps all N, and the second gets N / 4 on top.

## Rules that must always hold
1. If I follow a plan, my ship is within her table and every limit after every step, including the
   last. A step is a pour or a discharge of ballast.
2. A plan has each of my pours and each of my discharges exactly once.
3. If I'm told that no order works, then none does. A search that was cut short says that it gave up.
4. The figures come from my table, interpolated between its rows. A weight beyond the table is
   never guessed at. A starting or loaded one is refused, and an order that passes through one doesn't
   work.
5. Rounding never hides a broken limit, and never breaks one that's kept.
6. The table that I'm shown has the plan's steps in order, each with my ship's own figures after it,
   on the right side. The figures that explain a failure are her own too.
7. If I follow a plan, neither end is ever deeper than my limit after a step.
8. A pour is never called too big if any order works.
9. Cargo is never poured into a hold that still has ballast, even by a slip in the spaces or
   capitals of its name.
10. If I follow a plan, her stern is never shallower than my limit after a step.
11. The same job, with the same tries, always gives the same answer.

## Other rules
- The bow's and the stern's drafts come from the exact draft and trim, so they can differ by a
  thousandth from what the rounded columns give. An end that's out of the water has a negative draft.
- A `max_end_draft`, a `min_stern_draft` or a discharge's `hold`, of `null` is the same as none.
- Broken limits are named in this order: mean draft, bow, stern too deep, stern too shallow, trim, list.
- A `min_stern_draft` above `max_end_draft` isn't refused. Each of the two that's broken is named.
- A pour that's heavier than the whole span of the table is too big.
- A pour may be too big for her trim at some weights, and for her list at the rest. The weights are
  whole kilograms, as a job's are.
- A pour can't be the first step if it would break any limit, `min_stern_draft` included, or leave the
  table, or if its hold has ballast.
- Pours into one hold may come in any order, and so may discharges from one tank.
- A tank's name is only a label. Only a discharge's `hold` keeps cargo out of a hold.
- A figure that's exactly at its limit is within it, and a weight that's exactly on the table's first
  or last row is within the table.
- Figures are shown rounded away from zero, so the smallest excess shows as a whole thousandth. Where
  a stern is named as too shallow, it's rounded down, so the smallest shortfall does too.
- She may start outside her limits, and that's pointed out under the table of steps. With no pours
  and no ballast, the plan is empty, wherever she starts.
- Cargo has no height, so the officer works out the moment to heel for the highest centre of gravity
  expected at each weight.
- A job is refused for the first of these: a discharge's `hold` that no pour names, a pour's `hold` that
  differs from a discharge's only in spaces or capitals, ballast that adds up to her starting weight or
  more, a starting weight beyond the table, or a loaded one. A ship that ends outside her limits is told
  that next, and only then is any pour called too big.
- With ballast, the tables of steps and of what's left have the columns `Action`, `Where` and
  `Weight t`, and the answers speak of steps. Without it they have `Hold` and `Pour t`, and speak of
  pours. The table of pours that are too big is the same either way.
- A table whose draft falls as the weight rises is refused, as a slip that could hide an overload.
- A job with an unknown or repeated field, or with a number that needs a fourth decimal place, is
  refused.
- So that exact arithmetic can't overflow, weights and the table's moments have to be above 0 and at
  most 10,000,000, positions within 1,000 m, drafts and the limits on draft and trim from 0 to
  1,000 m, and the list limit from 0 to 90 degrees.
- Pours with the same hold, weight and position are interchangeable, and so are discharges with the
  same tank, hold, weight and position. They're shown once, with their count, among those that are
  left or too big. What's left has the pours and then the discharges, each in the job's order.
- Of two steps that look equally good to the first search, the one that's listed first is tried first,
  and pours are listed before discharges.
- More tries never lose a plan. They can change one that the second search found, since the first may
  then find its own.
- When both searches give up, the furthest attempt that's shown is the first one's.
