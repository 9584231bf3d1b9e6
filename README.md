# holdplan

A library, and a small command, that orders bulk cargo pours into a ship's holds so that draft, trim
and list are within limits after every pour. If it has no order to give, it says whether it proved
that none works or gave up searching.

## The command

    stet release -o out/holdplan
    out/holdplan examples/coaster.json

prints

    Found an order for 6 pours, within every limit after each.

    Step   Hold   Pour t  Forward m  Starboard m   Total t  Draft m  Bow m  Stern m  Trim m       List deg
    start                                         2400.000    2.470  1.610    3.331  1.722 stern  0.000
    1      1     700.000     24.000        0.000  3100.000    3.118  3.509    2.727  0.782 head   0.000
    2      3     800.000    -22.000        0.000  3900.000    3.858  3.013    4.703  1.690 stern  0.000
    3      1     700.000     24.000        0.000  4600.000    4.475  4.788    4.163  0.625 head   0.000
    4      3     800.000    -22.000        0.000  5400.000    5.175  4.479    5.872  1.394 stern  0.000
    5      2     900.000      3.000        0.300  6300.000    5.948  5.549    6.347  0.798 stern  1.935 starboard
    6      2     900.000      3.000       -0.300  7200.000    6.690  6.593    6.788  0.195 stern  0.000

| Exit code | Meaning |
|-|-|
| 0 | It found a plan. |
| 1 | It proved that no order works. |
| 2 | It refused the input, such as a weight beyond the table. |
| 3 | It gave up. An order may still exist. |
| 4 | It couldn't write the output. |

If the fully loaded ship would break a limit, it names the limit. Otherwise it lists any pours that
are too big, with no search, and those need splitting. After any other failure, it shows the furthest
that it got, how many of each pour were left, and what each would have done.

A pour is too big if it breaks a limit as the first pour, and also takes her trim, or her list, past a
limit from anywhere between its two limits, at every weight from her starting weight to her loaded
weight less that pour. A pour that at some weight misses by less than a tenth of the span between the
two limits may be left to the search. At present none is, since the check is exact at every kilogram.

The search tries first the pour that leaves the ship nearest the middle of her limits, and backs out
of dead ends. If she starts outside her limits, it begins with the pour that swings her furthest and
leaves her inside them, since that one may never fit again.

`--max-tries N` says when to give up, where a try is one pour considered at one stage of loading. The
default of 20 million takes a few seconds and a few hundred MB, and both grow with N.

## The job

A job is a JSON file like [examples/coaster.json](examples/coaster.json), or `-` for standard input.
Weights are in tonnes and lengths in metres, to three decimal places at most. Positions are from
midships, **positive forward**, and from the centreline, **positive to starboard**.

| Field | What it holds |
|-|-|
| `ship.hydrostatics` | Two or more rows, by rising total `weight`. Each has the mean `draft`, the `balance_point` (LCB), the `moment_to_trim` one centimetre (MCT) and the `moment_to_heel` one degree. Moments are in tonne metres, and the last is weight × GM × tan 1°. |
| `ship.limits` | `max_draft`, `max_trim_by_head`, `max_trim_by_stern`, `max_list` in degrees, and optionally `max_end_draft`. |
| `start` | The total `weight` before the first pour, and its centre: `forward` and `starboard`. |
| `pours` | Each has a `hold` name, a `weight`, and its centre: `forward` and `starboard`. |

`max_draft` is for the load line, and limits the mean draft. `max_end_draft` is for the berth: neither
the bow nor the stern may be deeper than it after any pour. Without it, the example's stern would go
down to 7.25 m on the way.

`starboard` may be left out for 0. The table is interpolated in straight lines, and then

    trim by the stern in cm = (weight × balance point − forward moment) / moment to trim
    list in degrees         = starboard moment / moment to heel
    draft at the stern      = draft + trim by the stern / 2
    draft at the bow        = draft − trim by the stern / 2

These hold for small angles. The last two take the table's draft to be amidships.
Hull stress and the height of the cargo aren't worked out. [NOTES.md](NOTES.md) has the assumptions.

## The library

[holdplan.stet](holdplan.stet) lists all that the library offers. It does no input or output. Add it
to your project with `stet add DIR acme/holdplan`, where DIR is this folder and `acme` is a scope of
your choice. Then build a `Job` or read one from JSON, and pass it to `holdplan.plan`:

```stet
import json
import acme/holdplan { Job }

// Fails if the JSON isn't a job, or if a weight is beyond the table.
pub fn holds_in_order(job_json: Str) -> Text {
  match holdplan.plan(json.decode_strict<Job>(job_json)) {
    :planned(steps) => steps.map(step => step.action.place()).join(", ")
    :ends_outside_limits(_) | :too_big(_) | :no_order_works(_) => "no order works"
    :gave_up(_) => "unknown"
  }
}
```

`holdplan.describe` words an outcome as the command does, and `Ship.condition` gives the `draft`,
`bow_draft`, `stern_draft`, `trim` and `list` for any one load, as each step does. `:too_big` holds
each `pour` that's too big, with its `count`.

## What's proved, and what's only tested

`holdplan.plan` just calls the planner. Proved of that, for every job, unless it crashes or runs out
of memory:
- A plan has each pour exactly once, and the ship is within every limit after each, including the
  last. So neither end is ever deeper than `max_end_draft`. "Within" is by the formulas above, with
  exact interpolation and no rounding.
- Each step's weight, three drafts, trim and list are the ship's own after that pour, rounded away
  from zero. The rounded figures are within the limits too.
- If it says that no order works, then none does. So a pour is never called too big if any order works.
- If there are pours, it says that she ends outside her limits exactly when she would, and gives her
  loaded figures.
- Otherwise it says that pours are too big exactly when some are, however few the tries. It gives each
  different one once, in the job's order, with its count.
- After any other failure, the attempt uses only the job's pours, stays within limits and has the
  ship's own figures. Each different pour that's left is given once, with its count and the figures
  that it would lead to.
- It refuses a job exactly when the starting or the loaded weight is beyond the table, and gives that
  weight and the table's range.
- It always finishes. It gives up only if it has too few tries to try each different pour after every
  selection of the pours. So with the default tries, it never gives up on 19 pours or fewer, or on
  seven different pours that come up to seven times each, such as seven holds filled in equal pours.

Also proved: `Job.starting_condition` and `Ship.condition` give the ship's own figures for any
weight within the table, and `Limits.breaches` names just the limits that are broken, each on its
own side.

The proofs begin at a `Job` and end at an `Outcome`, and take the formulas as given. Only tested:
- **That it finds an order for a larger job.** A seven-hold ship
  ([examples/bulk_carrier.json](examples/bulk_carrier.json)) is planned with 63 cargoes of 20 to 40
  pours, each under limits that a known order only just keeps. So are 200 cargoes for a barge that
  starts outside her limits. It can still give up though an order exists, as it did on 3 of 1,066
  cargoes of 24 to 40 pours that were tried by hand. It did so on 13 of another 100, for a ship whose
  moment to heel falls steeply as she loads, so that her off-centre pours had to come early. The search
  doesn't steer by `max_end_draft`. In a berth that a known order only just clears, it gave up on 2 of
  900 jobs that were tried by hand.
- **That the attempt is the furthest.** Where the search finds that no order works, its length is
  compared with a model that tries every order, among 30,000 small jobs, and every selection, among
  120 jobs of 21 to 35 pours.
- **The formulas and their units,** against calculations by hand and a model in tonnes and metres.
  That includes the rule for a pour that's too big, which the model tries at every kilogram.
- **The printed text and the exit codes.** For 3,000 small jobs and three of real size, every line
  that the command prints is read back, and compared with the outcome and the model: the rows and
  their order, each figure and its side, the limits that are named, and the exit code.
- **Reading the JSON,** which pour the search tries first, and using the library from another project.
- **That it doesn't crash, and takes only seconds.** Jobs at the ends of every range are tried, as are
  200,000 pours and 100,000 table rows. A pour that's only just too big may be checked against every
  row, whatever `--max-tries` is. With 100,000 rows, 400 different pours like that took 15 seconds.

Checked at run time: a job's ranges and the order of its table, as it's read or built, and overflow,
which would stop the program and never give a wrong figure.
