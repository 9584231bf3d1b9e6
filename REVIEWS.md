# Reviews

## 2027-01-06, at e642aa5 (after `min_stern_draft`)

**No bug found.**

### What I tried
- 30,000 small jobs through the built command, against my own model in exact fractions, which tries
  every order. Most limits were within a thousandth of a real step's figures, and a third of the jobs
  were at the ends of the ranges. The exit codes, steps, figures, named limits, furthest attempts and
  what's left all agreed, and nothing crashed.
- 800 seven-hold cargoes built from a known order, with no ballast, whole tanks and tanks in stages,
  and both seven-hold examples under about 400 sets of limits. No cargo with a known order was called
  impossible, and the model agreed with each of their plans. It gave up on 15 of them (3, below).
- Odd numbers, repeated and misplaced fields, odd names and encodings, a job that's cut short, doubled
  or nested, links, pipes, its own output as input, and a full disk. Each was read rightly or refused.
- The library from another project, 200,000 pours, and 100,000 table rows. Using up the default tries
  took at most 9 s and 500 MB.

### For the owner to decide
The tickets or README.md allow each of these, but each could hurt a user. The worst is first.

1. **A slip in a hold's name can put cargo on top of ballast, with no warning.** In
   examples/bulk_carrier_in_ballast.json, change the hold of the 1,970 t pour into hold 4 to `"4 "`, with
   a space. It exits with 0, makes that pour at step 25, and pumps Hold 4 at step 32. The space can't be
   seen in the table. Leaving `hold` off that discharge also puts two pours in before it. Should names
   that differ only in spaces or case be refused?
2. **Pumping during a pour isn't checked, and the printed plan doesn't say so.** In the same example's
   plan, step 3 pours into hold 7 and step 4 pumps DB 4. If the pour is held up and the pump runs on,
   her stern rises to 4.910 m, against a least draft of 6. Should a plan with ballast carry the warning
   that README.md has?
3. **In a tight berth it can give up far more often than README.md's 2 of 900 and 2 of 400.** With no
   ballast, and the limits on draft and trim within a centimetre of a known order's, it gave up on 15 of
   200 cargoes. All 15 are planned without `max_end_draft`, and 5 without `min_stern_draft`. Should the
   search steer by the berth? For one, take examples/bulk_carrier.json with `max_draft` 12.93,
   `max_end_draft` 13.01, `min_stern_draft` 4.78, trim of 0.15 by the head and 2.23 by the stern, and
   these pours on the centreline. It gives up in 3 s, and ten times the tries find a plan in 12 s.

   | Hold | Forward m | Pours t |
   |-|-|-|
   | 1 | 76 | 2290, 2300, 2730, 2590 |
   | 2 | 53 | 2030, 2490, 1830, 2220 |
   | 3 | 30 | 2550, 3140, 2350 |
   | 4 | 4 | 2790, 2820, 2990 |
   | 5 | -21 | 1550, 1230, 1480, 1110, 1300, 1530 |
   | 6 | -45 | 1370, 1520, 1670, 1530, 1160, 1320 |
   | 7 | -71 | 1720, 2360, 1980, 2250 |

4. **A discharge that's too big is only told that more tries may settle it.** In the example in ballast,
   make the fore peak 3,500 t and the aft peak 2,200 t. It gives up in 3 s, and in 30 s with ten times
   the tries. With the fore peak in two halves it's planned at once. Should it be named, as a pour is?
5. **`--max-tries` doesn't limit the check for pours that are too big.** With 100,000 rows, a balance
   point of 5 m, and 3,000 different pours that swing her 3 m where she has 2 m of room, I stopped it
   after 150 s. No real job is near that: 2,000 rows and 100 such pours took 0.1 s.
