# holdplan

holdplan helps a ship's chief officer load a bulk cargo, such as grain or ore. The cargo goes into her
holds in pours, and her ballast water is pumped out in discharges. Each of those is one step, and in the
wrong order they can leave her too deep in the water or leaning too far.

holdplan finds an order that keeps her draft (depth in the water), trim (tilt from bow to stern) and list
(sideways lean) within your limits after every step. If it has no order to give, it says whether it proved
that none works or gave up searching. It's a library, with a small command that drives it.

## Planning a load

In this folder, build the command and give it a job, which describes the ship and her cargo. The build
takes a few minutes, since it checks the proofs and runs the tests.

    stet release -o out/holdplan
    out/holdplan examples/coaster.json

The second command prints this plan, which shows how she floats after each step.

    Found an order for 6 pours, within every limit after each.

    Step   Hold   Pour t  Forward m  Starboard m   Total t  Draft m  Bow m  Stern m  Trim m       List deg
    start                                         2400.000    2.470  1.610    3.331  1.722 stern  0.000
    1      1     700.000     24.000        0.000  3100.000    3.118  3.509    2.727  0.782 head   0.000
    2      3     800.000    -22.000        0.000  3900.000    3.858  3.013    4.703  1.690 stern  0.000
    3      1     700.000     24.000        0.000  4600.000    4.475  4.788    4.163  0.625 head   0.000
    4      3     800.000    -22.000        0.000  5400.000    5.175  4.479    5.872  1.394 stern  0.000
    5      2     900.000      3.000        0.300  6300.000    5.948  5.549    6.347  0.798 stern  1.935 starboard
    6      2     900.000      3.000       -0.300  7200.000    6.690  6.593    6.788  0.195 stern  0.000

    Hull stress isn't checked.

The exit code says what kind of answer it gave.

| Exit code | Meaning |
|-|-|
| 0 | It found a plan. |
| 1 | It proved that no order works. |
| 2 | It refused the input, such as a weight beyond the table. |
| 3 | It gave up. An order may still exist. Split the steps that are left, or allow more tries. |
| 4 | It couldn't write the output. |

## The job

A job is a JSON file like [examples/coaster.json](examples/coaster.json), or `-` for standard input.
Weights are in tonnes and lengths in metres, to three decimal places at most. Positions are from
midships, **positive forward**, and from the centreline, **positive to starboard**.

| Field | What it holds |
|-|-|
| `ship.hydrostatics` | Two or more rows, by rising total `weight`. Each has the mean `draft`, the `balance_point` (LCB), the `moment_to_trim` one centimetre (MCT) and the `moment_to_heel` one degree. Moments are in tonne metres, and the last is weight × GM × tan 1°. |
| `ship.limits` | `max_draft`, `max_trim_by_head`, `max_trim_by_stern`, `max_list` in degrees, and optionally `max_end_draft` and `min_stern_draft`. |
| `start` | The total `weight` before the first step, ballast included, and its centre: `forward` and `starboard`. |
| `pours` | Each has a `hold` name, a `weight`, and its centre: `forward` and `starboard`. |
| `ballast` | Optional. Each discharge has a `tank` name, a `weight`, its centre, `forward` and `starboard`, and optionally a `hold`. |

`max_draft` is for the load line, and limits the mean draft. `max_end_draft` is for the berth: neither
the bow nor the stern may be deeper than it after any step. Without it, the example's stern would go
down to 7.25 m on the way.

`min_stern_draft` keeps her propeller in the water: the stern may not be shallower than it after any
step, though she may start so. It's from 0 to 1,000 m, and says nothing of the bow.

`starboard` may be left out for 0. The table is interpolated in straight lines, and then

    trim by the stern in cm = (weight × balance point − forward moment) / moment to trim
    list in degrees         = starboard moment / moment to heel
    draft at the stern      = draft + trim by the stern / 2
    draft at the bow        = draft − trim by the stern / 2

These hold for small angles, and the last two take the table's draft to be amidships. **Hull stress and
the height of the cargo aren't worked out.**

The limits are checked against her exact figures. Those are shown rounded away from zero, so the smallest
excess shows as a whole thousandth. A stern that's named as too shallow is rounded down instead, so
2.9995 m is named as `draft 2.999 m at the stern (least 3.000)`, though the `Stern m` column shows 3.000.

[NOTES.md](NOTES.md) has the finer rules, such as the range of each number.

### Ballast

[examples/bulk_carrier_in_ballast.json](examples/bulk_carrier_in_ballast.json) is a seven-hold ship that
pumps out 20,000 t from seven tanks among her 28 pours. Her `min_stern_draft` is 6 m, and without it
the plan would lift her stern to about 5.6 m. Two of her discharges are

    {"tank": "Fore peak", "weight": 2000, "forward": 103},
    {"tank": "Hold 4", "weight": 7500, "forward": 4, "hold": "4"},

`start` already includes the water. A discharge takes its weight off, from its position, as a step of
its own, which the plan's `Action` column shows as `pump`. To pump a tank in stages, list it several
times. `hold` says that the water is in that cargo hold, and no pour goes there until all of that
hold's discharges are done.

**Pumping during a pour isn't checked.** The limits are only checked after each step, so a plan takes
each step to be finished before the next begins. A printed plan with ballast ends by saying so.

A `hold` that no pour names exactly is refused. So is a job where a pour's `hold` differs from a
discharge's only in white space, no-break spaces included, or in the case of the letters A to Z, as
`"no3 "` does from `"No 3"`. **Other slips can't be caught.** Any of these may put cargo on top of
ballast:
- One of that hold's pours spells it another way, such as `"No. 3"`.
- One of them has a character with no width in the name, such as U+200B or U+FEFF. Those can't be seen,
  but they aren't white space.
- The `hold` is left off a discharge.

Ballast that adds up to her starting weight or more is refused. The table has to cover her starting
weight and her loaded one, which is the start, plus the pours, less the ballast. An order that leaves
the table on the way doesn't work, though another may.

## When there's no plan

If the fully loaded ship would break a limit, holdplan names the limit. Otherwise it lists any pours that
are too big, and those need splitting. It only searches if there are none. If it then finds no order, it
shows the furthest that it got, how many of each pour and discharge were left, and what each would have
done.

A pour is too big if both of these are true:
- It can't be the first step.
- It takes her trim, or her list, past a limit from anywhere between its two limits. It has to do so at
  every weight from her start less all the ballast to her start plus all the other pours.

Only weights that the table covers, before and after the pour, count. Neither `max_end_draft` nor
`min_stern_draft` narrows the span between the two limits. A pour that at some weight misses by less than
a tenth of that span may be left to the searches. At present none is, since the check is exact at every
kilogram. Discharges are always left to the searches.

## How it searches

There are two searches. The first begins with the pour that leaves the ship nearest the middle of her
limits, and backs out of dead ends. If she starts outside her limits, it begins with the pour that
swings her furthest and leaves her inside them, since that one may never fit again. With ballast it
chooses that way at every step, so that a peak tank goes while there are still gentle pours left to line
her up for it.

If that runs out of tries, the second takes a whole order, and swaps its steps until it breaks no limit.
It can mend an early choice, as wing tanks and tight berths need, but can't show that no order works. Its
swaps are drawn from a fixed seed, so the same job, with the same tries, always gives the same answer.

`--max-tries N` says when to give up, where a try is one pour or discharge considered at one stage of
loading. The first search gets N tries, and the second a quarter as many again. The default of 20 million
takes a few seconds and a few hundred MB, and both grow with N. A seven-hold ship is ordinarily planned in
milliseconds, though one with wing tanks may take a few seconds.

**`--max-tries` doesn't limit the check for pours that are too big,** which may compare each of them with
every row of the table. With 100,000 rows, 400 different pours like that took 15 to 23 seconds, and
thousands take minutes.

### How often it gives up

These seven-hold jobs were tried by hand with the default tries. None took over 6 seconds.

| Jobs | Tried | Planned | Proved impossible | Gave up |
|-|-|-|-|-|
| [examples/wing_tanks.json](examples/wing_tanks.json), with weights varied by up to 15%, wings 5 to 8 m out and a `max_list` of 2 to 4 | 500 | 186 | 199 | 115 |
| [examples/tight_berth.json](examples/tight_berth.json), with pours varied by up to 7%, and `max_draft` and `max_end_draft` a centimetre above her loaded figures | 250 | 132 | 118 | 0 |
| 21 to 40 pours under limits that a known order only just keeps, drawn as in src/bulk_carrier.tests | 1,000 | 1,000 | 0 | 0 |
| The same with seven tanks of ballast, half of them with a `min_stern_draft` that's as tight | 2,000 | 2,000 | 0 | 0 |

A separate and much longer search found no order for any of the 115. So it gave up on no job that's known
to have one, though it still can.

## The library

[holdplan.stet](holdplan.stet) lists all that the library offers. It does no input or output. Add it
to your project with `stet add DIR acme/holdplan`, where DIR is this folder and `acme` is a scope of
your choice. Then build a `Job` or read one from JSON, and pass it to `holdplan.plan`:

```stet
import json
import acme/holdplan { Job }

// Fails if the JSON isn't a job, or if the planner refuses it.
pub fn places_in_order(job_json: Str) -> Text {
  match holdplan.plan(json.decode_strict<Job>(job_json)) {
    :planned(steps) => steps.map(step => step.action.place()).join(", ")
    :ends_outside_limits(_) | :too_big(_) | :no_order_works(_) => "no order works"
    :gave_up(_) => "unknown"
  }
}
```

`holdplan.describe` words an outcome as the command does, and `Ship.condition` gives the `draft`,
`bow_draft`, `stern_draft`, `trim` and `list` for any one load, as each step does. `:too_big` holds
each `pour` that's too big, with its `count`.

`Limits.breaches` lists the limits that a condition breaks, where `:stern_draft` is the berth's and
`:shallow_stern` is `min_stern_draft`. A condition's `stern_draft` can be a little more than the true
one, as its `is_stern_rounded_up` says. So compare a minimum with its `stern_draft_rounded_down()`.

A step's `action` is a `:pour` or a `:pump`. Each one that's left after a failed attempt has a
`prospect`, which says what would happen if it came next: `:hold_has_ballast`, `:beyond_table` or
`:floats`. `plan` refuses a job by failing with `InvalidBallast` or `BeyondTable`.

## What's proved, and what's only tested

`stet prove` checks the proofs, and `stet test --scripts` runs the tests.

### Proved

These hold for every job that's given to the planner behind `holdplan.plan`, unless it crashes or runs out
of memory.
- A plan has each pour and each discharge exactly once, and the ship is within her table and every
  limit after each, including the last. So no step leaves either end deeper than `max_end_draft`, or the
  stern shallower than `min_stern_draft`. "Within" is by the formulas above, with exact interpolation
  and no rounding.
- A plan never pours cargo into a hold until every discharge with that `hold` is done, even if the two
  names differ in spaces or capitals. Which characters count as those is only tested, on every one.
- Each step's weight, three drafts, trim and list are the ship's own after that step, rounded away
  from zero. The stern's draft is also given rounded down. The rounded figures are within the limits too.
- If it says that no order works, then none does. So a pour is never called too big if any order works.
- It refuses the ballast exactly when that's in a hold that no pour names, or that some pour names with
  other spaces or capitals, or when it adds up to her starting weight or more. It refuses any other job
  exactly when the starting or the loaded weight is beyond the table, and
  gives that weight and the table's range.
- If a job isn't refused, and has pours or discharges, it says that she ends outside her limits exactly
  when she would, and gives her loaded figures.
- If she would end within them, it names just the pours that are too big, however few the tries. It
  gives each different one once, in the job's order, with its count.
- When it gives up, or the first search rules out every order, it shows an unfinished attempt. That uses only the
  job's pours and discharges, stays within limits, wets no cargo and has the ship's own figures. Each
  different step that's left is given once, with its count and the first that applies: its hold has
  ballast, the weight that's beyond the table, or the figures that it would lead to.
- It always finishes. With the default tries, it never gives up on 19 steps or fewer, counting pours and
  discharges alike. Nor does it on seven different steps that come up to seven times each, such as seven
  holds with up to seven identical pours each and no ballast. On any job, it gives up only if it has too
  few tries to try each different step after every selection of the steps.

It's also proved that `Job.starting_condition` and `Ship.condition` give the ship's own figures for any
weight within the table, and that `Limits.breaches` names just the limits that are broken, each on its
own side.

The proofs begin at a `Job` and end at an `Outcome`, and take the formulas as given. They say nothing
of how she floats part of the way through a step.

### Checked on every call

- The second search's swaps aren't proved. Each order that they find is checked by code that's proved to
  pass only one that works, and a failed check would stop the program.
- A job's ranges, and the order of its table, are checked as it's read or built.
- Arithmetic is checked for overflow, which would stop the program and never give a wrong figure.

### Only tested

- **Finding an order for a larger job** is tested on seven-hold ships like
  [examples/bulk_carrier.json](examples/bulk_carrier.json), with and without ballast, under limits that a
  known order only just keeps. It's also tested on a barge that starts outside her limits. The examples
  with wing tanks and in a tight berth have to be planned within ten seconds. It can still give up though
  an order exists (see [How often it gives up](#how-often-it-gives-up)).
- **Whether an attempt is the furthest** is tested where no order works, against a model that tries every
  order of a small job, or every selection of a larger one's pours.
- **The formulas and their units** are compared with calculations by hand, and with a model in tonnes and
  metres. That includes the rule for a pour that's too big, which the model tries at every kilogram.
- **The printed text and the exit codes** are tested on generated jobs. Every line that the command prints
  is read back, and compared with the outcome and the model.
- **Not crashing, and taking only seconds,** are tested on jobs at the ends of every range, and on jobs
  with far more pours, discharges and table rows than any ship has.
- **The rest** is tested by examples. That includes reading the JSON, which step the first search tries
  first, how tries are counted, the order of what's left, the reason that's given for refusing ballast,
  and using the library from another project.
