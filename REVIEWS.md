# Reviews

## 2027-01-06, at e642aa5 (after `min_stern_draft`)

**No bug found.**

### What I tried
- 30,000 small jobs through the built command, against my own model in exact fractions, which tries
  every order. Most limits were within a thousandth of a real step's figures, and a third of the jobs
  were at the ends of the ranges. The exit codes, steps, figures, named limits, furthest attempts and
  what's left all agreed, and nothing crashed.
- 800 seven-hold cargoes built from a known order, with no ballast, whole tanks and tanks in stages,
  and both seven-hold examples under about 400 sets of limits. No cargo with a known order was called
  impossible, and the model agreed with each of their plans. It gave up on 15 of them (3, below).
- Odd numbers, repeated and misplaced fields, odd names and encodings, a job that's cut short, doubled
  or nested, links, pipes, its own output as input, and a full disk. Each was read rightly or refused.
- The library from another project, 200,000 pours, and 100,000 table rows. Using up the default tries
  took at most 9 s and 500 MB.

### For the owner to decide
The tickets or README.md allow each of these, but each could hurt a user. The worst is first.

1. **A slip in a hold's name can put cargo on top of ballast, with no warning.** In
   examples/bulk_carrier_in_ballast.json, change the hold of the 1,970 t pour into hold 4 to `"4 "`, with
   a space. It exits with 0, makes that pour at step 25, and pumps Hold 4 at step 32. The space can't be
   seen in the table. Leaving `hold` off that discharge also puts two pours in before it. Should names
   that differ only in spaces or case be refused?
2. **Pumping during a pour isn't checked, and the printed plan doesn't say so.** In the same example's
   plan, step 3 pours into hold 7 and step 4 pumps DB 4. If the pour is held up and the pump runs on,
   her stern rises to 4.910 m, against a least draft of 6. Should a plan with ballast carry the warning
   that README.md has?
3. **In a tight berth it can give up far more often than README.md's 2 of 900 and 2 of 400.** With no
   ballast, and the limits on draft and trim within a centimetre of a known order's, it gave up on 15 of
   200 cargoes. All 15 are planned without `max_end_draft`, and 5 without `min_stern_draft`. Should the
   search steer by the berth? For one, take examples/bulk_carrier.json with `max_draft` 12.93,
   `max_end_draft` 13.01, `min_stern_draft` 4.78, trim of 0.15 by the head and 2.23 by the stern, and
   these pours on the centreline. It gives up in 3 s, and ten times the tries find a plan in 12 s.

   | Hold | Forward m | Pours t |
   |-|-|-|
   | 1 | 76 | 2290, 2300, 2730, 2590 |
   | 2 | 53 | 2030, 2490, 1830, 2220 |
   | 3 | 30 | 2550, 3140, 2350 |
   | 4 | 4 | 2790, 2820, 2990 |
   | 5 | -21 | 1550, 1230, 1480, 1110, 1300, 1530 |
   | 6 | -45 | 1370, 1520, 1670, 1530, 1160, 1320 |
   | 7 | -71 | 1720, 2360, 1980, 2250 |

4. **A discharge that's too big is only told that more tries may settle it.** In the example in ballast,
   make the fore peak 3,500 t and the aft peak 2,200 t. It gives up in 3 s, and in 30 s with ten times
   the tries. With the fore peak in two halves it's planned at once. Should it be named, as a pour is?
5. **`--max-tries` doesn't limit the check for pours that are too big.** With 100,000 rows, a balance
   point of 5 m, and 3,000 different pours that swing her 3 m where she has 2 m of room, I stopped it
   after 150 s. No real job is near that: 2,000 rows and 100 such pours took 0.1 s.

## 2027-01-06, at 14c6d6d (a second look, where the first didn't)

**No bug found.**

### What I tried
- About 3,000 real-size jobs with ballast, under limits that weren't drawn from a known order: nine
  holds, alternate holds, part cargoes, wing tanks, small trimming pours, and a table that ends at her
  starting and loaded weights. Where there was no plan, I ran a search of my own, and checked its
  orders in exact fractions. It found none for a job called impossible, but many where it gave up (1).
- The examples with one thing changed: pours and tanks split, a limit on trim or list loosened, or the
  lists shuffled. Each was still planned.
- 4,000 small jobs on jagged tables of up to 40 rows. The pours called too big were just those that
  the ticket's rule gives at every kilogram. The released and plain builds printed the same. So did
  the builds from before each of the last three tickets, as far as each ticket promises no change.
- Names with line breaks, terminal escapes and wide letters, numbers in quotes or with huge exponents,
  odd values of `--max-tries`, and closed input and output. No name could add a row to the table.
- The library: writing a job to JSON and reading it back, `Ship.condition` with the largest and smallest
  integers, and each number of tries below 3,000. More tries never lost or changed the plan.

### For the owner to decide
The tickets or README.md allow each of these. The first review's five are still open too.

1. **With wing tanks it can give up on most jobs that have an order.** README.md says 25 of 800. With
   seven tanks, two pairs of them wings 8 m off the centreline, and a `max_list` of 4, it gave up on 30 of
   the 49 that had an order. With four smaller pairs it gave up on 69 of 99 at 1.5 degrees, 29 of 99 at 2,
   and none at 2.5. The ballast ticket has such a ship "ordinarily" planned. Are these ordinary?

   For one, take examples/bulk_carrier_in_ballast.json, put the pours on the centreline, set `max_list`
   to 4, and list these last, in place of the four DB tanks:

       {"tank": "Fwd P", "weight": 2050, "forward": 48.5, "starboard": -8},
       {"tank": "Fwd S", "weight": 2050, "forward": 48.5, "starboard": 8},
       {"tank": "Aft P", "weight": 2650, "forward": -45.3, "starboard": -8},
       {"tank": "Aft S", "weight": 2650, "forward": -45.3, "starboard": 8}

   It gives up in 2 s, and in 21 s with ten times the tries. Swapping steps in a shuffled order found
   this one in 0.01 s, where 1 to 28 are the pours and 29 to 35 the tanks: 9, 12, 25, 30, 5, 17, 14, 6,
   33, 10, 23, 31, 8, 24, 18, 34, 29, 16, 3, 20, 35, 21, 32, 2, 15, 19, 7, 26, 1, 28, 13, 11, 27, 4, 22.
   With each wing tank in two halves it's planned at once, but the answer doesn't suggest that.
2. **A plan with ballast may fill her ends first, and doesn't say that hull stress is unchecked.** After
   step 11 of the example in ballast, holds 1 and 7 have all their 17,790 t, and holds 2 and 5 are empty.
   After step 31, hold 4 is empty and the other six are fully loaded. I didn't work out the stress.
   Should the printed plan carry README.md's warning?
3. **A part cargo often gets no verdict.** With 25,000 to 40,000 t, tanks like the example's, a
   `min_stern_draft` of about 6 m, and a `max_draft` within about half a metre of her loaded draft, it gave
   up on 41 of 200. In the four that I read, she was too deep to pour and too shallow aft to pump. My search
   found no order for any of the 41, so more tries are unlikely to give a plan. Should it suggest smaller steps?
