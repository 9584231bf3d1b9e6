# Notes

## Rules that must always hold
1. If I follow a plan, my ship is within her table and every limit after every step, including the
   last. So neither end is ever deeper than my limit, and her stern is never shallower. A step is a pour
   or a discharge of ballast.
2. A plan has each of my pours and each of my discharges exactly once.
3. Cargo is never poured into a hold that still has ballast, even by a slip in the spaces or capitals of
   its name.
4. If I'm told that no order works, or that a pour is too big, then no order works. A search that was
   cut short says that it gave up.
5. A weight beyond my table is never guessed at. A starting or loaded one is refused, and an order that
   passes through one doesn't work.
6. I'm shown the steps in order, each with my ship's own figures after it, on the right side. Those
   figures, and the ones that explain a failure, come from my table, interpolated between its rows.
7. Rounding never hides a broken limit, and never breaks one that's kept.
8. The same job, with the same tries, always gives the same answer.

## Other rules

### Reading a job
- A job with an unknown or repeated field, or with a number that needs a fourth decimal place, is
  refused. So is a table whose draft falls as the weight rises, as a slip that could hide an overload.
- So that exact arithmetic can't overflow, weights and the table's moments have to be above 0 and at
  most 10,000,000, positions within 1,000 m, drafts and the limits on draft and trim from 0 to
  1,000 m, and the list limit from 0 to 90 degrees.
- A `max_end_draft`, a `min_stern_draft` or a discharge's `hold`, of `null` is the same as none.
- A job is refused for the first of these: a discharge's `hold` that no pour names, a pour's `hold` that
  differs from a discharge's only in spaces or capitals, ballast that adds up to her starting weight or
  more, a starting weight beyond the table, or a loaded one.

### Figures and limits
- A figure that's exactly at its limit is within it, and a weight that's exactly on the table's first
  or last row is within the table.
- The bow's and the stern's drafts come from the exact draft and trim, so they can differ by a
  thousandth from what the rounded columns give. An end that's out of the water has a negative draft.
- Cargo has no height, so the officer works out the moment to heel for the highest centre of gravity
  expected at each weight.
- She may start outside her limits, and that's pointed out under the table of steps. With no pours
  and no ballast, the plan is empty, wherever she starts.
- Broken limits are named in this order: mean draft, bow, stern too deep, stern too shallow, trim, list.
  A `min_stern_draft` above `max_end_draft` isn't refused, so the stern may be named twice.

### Steps
- Pours into one hold may come in any order, and so may discharges from one tank. A tank's name is only
  a label, and never keeps cargo out of a hold.
- Pours with the same hold, weight and position are interchangeable, and so are discharges with the
  same tank, hold, weight and position. They're shown once, with their count, among those that are
  left or too big. What's left has the pours and then the discharges, each in the job's order.
- With ballast, the tables of steps and of what's left have the columns `Action`, `Where` and
  `Weight t`, and the answers speak of steps. Without it they have `Hold` and `Pour t`, and speak of
  pours.

### Pours that are too big
- A pour can't be the first step if it would break any limit, `min_stern_draft` included, or leave the
  table, or if its hold has ballast.
- A pour may be too big for her trim at some weights, and for her list at the rest. One that's heavier
  than the whole span of the table is too big.

### The searches
- Of two steps that look equally good to the first search, the one that's listed first is tried first,
  and pours are listed before discharges.
- More tries never lose a plan. They can change one that the second search found, since the first may
  then find its own.
- When both searches give up, the furthest attempt that's shown is the first one's.
