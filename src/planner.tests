import random
import ./barge { job_of, pour_at, pouring, water_at }
import ./hydrostatics { Row }
import ./job { Discharge, Pour, Start }
import ./model
import ./outcome { Attempt, Leftover, Oversized, Step }
import ./report
import ./ship { Condition, Limits, Ship }
import ./units { Metres, Position, Resistance, Tonnes, Weight }

test "a plan says how the ship floats after each pour" {
  (bow, stern) = (pour_at(15, 2), pour_at(-7))
  expect plan(job_of([bow, stern])) == :planned([
    Step {
      action: :pour(stern),
      condition: Condition {
        weight: 1_100,
        draft: 1.1,
        bow_draft: 0.75,
        stern_draft: 1.45,
        trim: 0.7,
        list: 0,
      },
    },
    Step {
      action: :pour(bow),
      condition: Condition {
        weight: 1_200,
        draft: 1.2,
        bow_draft: 1.6,
        stern_draft: 0.8,
        trim: -0.8,
        list: 0.2,
      },
    },
  ])
}

test "a cargo that ends outside the limits needs no search" {
  expect plan(job_of(List.filled(31, pour_at(0))), max_tries: 0) == :ends_outside_limits(Condition {
    weight: 4_100,
    draft: 4.1,
    bow_draft: 4.1,
    stern_draft: 4.1,
    trim: 0,
    list: 0,
  })
}

test "ruling out every order is told apart from giving up" {
  job = job_of([
    pour_at(-1),
    pour_at(-8),
    pour_at(20),
    pour_at(-11),
    pour_at(0, 15),
    pour_at(0, -15),
  ])
  expect plan(job) is :no_order_works(_)
  expect plan(job, max_tries: 6) is :gave_up(_)
}

test "a failed search says how far it got, and what each pour that's left would do" {
  (aft, bow, stern) = (pour_at(-5), pour_at(18), pour_at(-16))
  :no_order_works(attempt) =
    plan(job_of([bow, stern, aft, bow, stern])) else panic("no order works")
  expect attempt.steps.map(step => step.action) == pouring([aft])
  expect attempt.next == [
    Leftover {
      action: :pour(bow),
      count: 2,
      prospect: :floats(Condition {
        weight: 1_200,
        draft: 1.2,
        bow_draft: 1.85,
        stern_draft: 0.55,
        trim: -1.3,
        list: 0,
      }),
    },
    Leftover {
      action: :pour(stern),
      count: 2,
      prospect: :floats(Condition {
        weight: 1_200,
        draft: 1.2,
        bow_draft: 0.15,
        stern_draft: 2.25,
        trim: 2.1,
        list: 0,
      }),
    },
  ]
}

test "pours that are too big are named once each, in the job's order, whatever the tries" {
  (aft, bow, stern) = (pour_at(-5), pour_at(30), pour_at(-28))
  expect plan(job_of([aft, stern, bow, bow, stern]), max_tries: each(0, default_max_tries))
    == :too_big([Oversized { pour: stern, count: 2 }, Oversized { pour: bow, count: 2 }])
}

test "a weight beyond the table, and then a bad ending, come before a pour that's too big" {
  pours = [pour_at(30), pour_at(-15), pour_at(-15)]
  expect plan(job_of(pours)) == :too_big([Oversized { pour: pour_at(30), count: 1 }])
  expect plan(job_of(pours[..2])) is :ends_outside_limits(_)
  expect plan(job_of(pours, Start { weight: 4_800, forward: 0 })) fails BeyondTable { .. }
}

test "a pour that only the berth stops from coming first can be too big" {
  // She starts 1.5 m by the stern. The big pour would leave her 1 m by the head, with her
  // bow at 2 m.
  big = Pour { hold: "1", weight: 500, forward: 5 }
  var job = job_of([big, pour_at(-10)], Start { weight: 1_000, forward: -1.5 })
  expect plan(job) is :planned(_)
  job.ship.limits.max_end_draft = 1.999
  expect plan(job) == :too_big([Oversized { pour: big, count: 1 }])
}

test "a pour that only the stern's least draft stops from coming first can be too big" {
  // She starts 1.5 m by the stern, and the big pour would leave her stern at 1 m.
  big = Pour { hold: "1", weight: 500, forward: 5 }
  var job = job_of([big, pour_at(-10)], Start { weight: 1_000, forward: -1.5 })
  job.ship.limits.min_stern_draft = 1
  expect plan(job) is :planned(_)
  job.ship.limits.min_stern_draft = 1.001
  expect plan(job) == :too_big([Oversized { pour: big, count: 1 }])
}

test "the stern's least draft doesn't narrow the span that a pour has to fit in" {
  // Each pour swings her 2 m, which is the whole span, though the limit leaves her only half of it.
  var job = job_of([pour_at(20), pour_at(-20)])
  job.ship.limits.min_stern_draft = 1.2
  expect plan(job) is :no_order_works(_)
}

test "the ship may start outside her limits, if the first pour brings her inside" {
  start = Start { weight: 1_000, forward: -2 }
  expect plan(job_of([pour_at(1), pour_at(12)], start)) is :planned([first, _])
    and first.action == :pour(pour_at(12))
  expect plan(job_of([pour_at(6), pour_at(7)], start)) is :no_order_works(_)
  expect plan(job_of([], start)) == :planned([])
}

// A job for the barge that's known to have an order. She arrives past one of her limits, and the
// first pour swings her well over to the other side. The rest move her about between the limits.
// `ahead` and `across` are the way that she arrives tipped: 1, 0 or -1 for each.
fn job_arriving_outside(seed: u64, ahead: Int, across: Int) -> Job {
  var rng = random.new(seed)

  // Where she is before each pour and after the last, in thousandths of her limits.
  (outside, inside) = (1_001 + rng.below(500), rng.below(500) - 1_000)
  var route: List<(Int, Int)> = [
    (ahead * outside, across * outside),
    (ahead * inside, across * inside),
  ]

  for _ in 0..24 + rng.below(6) { route.push((rng.below(1_201) - 600, rng.below(1_201) - 600)) }

  var pours = List.filled_by(
    route.size - 1,
    i => pour_at(
      Metres.units(10 * (route[i + 1].0 - route[i].0)),
      Metres.units(10 * (route[i + 1].1 - route[i].1)),
    ),
  )

  rng.shuffle(edit pours)
  job_of(pours, Start {
    weight: 1_000,
    forward: Metres.units(route[0].0),
    starboard: Metres.units(route[0].1),
  })
}

test "a cargo that has an order is planned, whichever limit she arrives outside" {
  set_time_limit(120s)
  (ahead, across) = each((1, 0), (-1, 0), (0, 1), (0, -1), (1, -1))
  for seed in 0..40 {
    job = job_arriving_outside(u64(seed), ahead, across)
    :planned(steps) = plan(job, default_max_tries / 100) else panic("an order works")
    model.expect_sound_plan(job, steps)
  }
}

test "a weight beyond the table is refused" {
  expect plan(job_of([pour_at(0)], Start { weight: 999.999, forward: 0 })) fails BeyondTable {
    occasion: :starting,
    ..,
  }

  expect plan(job_of([pour_at(0)], Start { weight: 4_900.001, forward: 0 })) fails BeyondTable {
    occasion: :loaded,
    ..,
  }

  expect plan(job_of([pour_at(0)], Start { weight: 4_900, forward: 0 })) is :ends_outside_limits(_)
}

fn ballasted(pours: [Pour], ballast: [Discharge], weight: Weight = 2_000) -> Job {
  Job { ..job_of(pours, Start { weight, forward: 0 }), ballast }
}

test "a discharge takes its weight off, from its own position" {
  water = water_at(6, 2)
  expect plan(ballasted([], [water])) == :planned([
    Step {
      action: :pump(water),
      condition: Condition {
        weight: 1_900,
        draft: 1.9,
        bow_draft: 1.6,
        stern_draft: 2.2,
        trim: 0.6,
        list: -0.2,
      },
    },
  ])
}

test "the limits apply after every discharge, even with no pours" {
  expect plan(ballasted([], [water_at(11)]), max_tries: 0) is :ends_outside_limits(_)
  expect plan(ballasted([], [water_at(30), water_at(-30)])) is :no_order_works(_)
}

test "an order that would leave the table gives way to one that doesn't" {
  (pour, water) = (pour_at(5), water_at(0))
  expect plan(ballasted([pour], [water], weight: 1_000)) is :planned([first, _])
    and first.action == :pour(pour)

  var deep = ballasted([pour_at(0)], [water_at(5)], weight: 5_000)
  deep.ship.limits.max_draft = 5
  expect plan(deep) is :planned([_, last]) and last.action == :pour(pour_at(0))
}

test "with ballast, a starting or a loaded weight is refused at either end of the table" {
  expect plan(ballasted([], [water_at(0)], weight: 5_000.001)) fails BeyondTable {
    occasion: :starting,
    ..,
  }

  expect plan(ballasted([], [water_at(0)], weight: 1_099.999)) fails BeyondTable {
    occasion: :loaded,
    ..,
  }

  expect plan(ballasted([], [water_at(0)], weight: 1_100)) is :planned(_)
}

test "ballast that adds up to her starting weight is refused, before a weight beyond the table" {
  ballast = [water_at(1), water_at(2)]
  expect plan(ballasted([], ballast, weight: each(200, 199.999))) fails :too_heavy(_, _)
  expect plan(ballasted([], ballast, weight: 200.001)) fails BeyondTable { .. }

  huge = Discharge { tank: "1", weight: 10_000_000, forward: 1_000 }
  expect plan(ballasted([], List.filled(1_000, huge))) fails :too_heavy(_, _)
}

test "a pour waits for every discharge from its hold, and for no other" {
  pour = pour_at(0)
  other = Discharge { ..water_at(-5), tank: pour.hold }
  water = Discharge { ..water_at(1), hold: pour.hold }
  :planned(steps) = plan(ballasted([pour], [water, water])) else panic("an order works")
  expect steps.map(step => step.action) == [:pump(water), :pump(water), :pour(pour)]

  // Here the pour has to come first, or she'd be too light for her table.
  expect plan(ballasted([pour], [other], weight: 1_000)) is :planned(_)
  expect plan(ballasted([pour], [water], weight: 1_000)) == :no_order_works(Attempt {
    steps: [],
    next: [
      Leftover { action: :pour(pour), count: 1, prospect: :hold_has_ballast },
      Leftover { action: :pump(water), count: 1, prospect: :beyond_table(900) },
    ],
  })
}

test "a pour that only fits first is too big if its hold has ballast" {
  big = pour_at(25)
  var job = ballasted([big], [water_at(0)])
  job.start.forward = -1
  expect plan(job) is :planned(_)
  job.ballast[0].hold = big.hold
  expect plan(job) == :too_big([Oversized { pour: big, count: 1 }])
}

test "a hold that no pour names exactly is refused, before a weight beyond the table" {
  hold: Text = each("", "0.000 ", "0", "T1.000")
  job = ballasted([pour_at(0)], [water_at(2), Discharge { ..water_at(1), hold }], each(900, 2_000))
  expect plan(job) fails :unknown_hold("T1.000", _)
}

test "a slip in a hold's name is refused, whichever of the two the ballast has" {
  slip: Text =
    each("No 3 ", " No 3", "No3", "N o  3", "NO 3", "no\t3\n", "No\u{a0}3", "No\u{202f}3")
  names: List<Text> = each(["No 3", slip], [slip, "No 3"])
  pours = names.map(hold => Pour { ..pour_at(0), hold })
  ballast = names.map(hold => Discharge { ..water_at(0), hold })
  wet = each(0, 1)
  expect plan(ballasted(pours, [ballast[wet]])) fails :misspelled_hold(in_ballast, in_pour)
    and in_ballast == names[wet]
    and in_pour == names[1 - wet]
  expect plan(ballasted(pours, ballast)) fails :misspelled_hold(_, _)

  // With no ballast in that hold, the slip does no harm. A tank's name is only a label.
  expect plan(ballasted(pours, [Discharge { ..water_at(0), tank: slip }])) is :planned(_)
}

test "names that differ in any other way are different holds" {
  names: List<Text> = ["É 3", each("é 3", "E 3", "É.3", "É 03", "É 33", "")]
  pours = names.map(hold => Pour { ..pour_at(0), hold })
  expect plan(ballasted(pours, [Discharge { ..water_at(0), hold: names[0] }])) is :planned(_)
}

test "a slip is refused after a hold that no pour names, and before ballast that's too heavy" {
  pours = [Pour { ..pour_at(0), hold: "a" }, Pour { ..pour_at(0), hold: "A" }]
  water = Discharge { ..water_at(0), hold: "a" }
  unknown = Discharge { ..water, hold: "a " }
  expect plan(ballasted(pours, [water, unknown], weight: 100)) fails :unknown_hold(_, "a ")
  expect plan(ballasted(pours, [water], weight: 100)) fails :misspelled_hold("a", "A")
}

test "pours whose moments would overflow are refused by their weight" {
  huge = Pour { hold: "1", weight: 10_000_000, forward: 1_000 }
  expect plan(job_of(List.filled(1_000, huge))) fails BeyondTable { occasion: :loaded, .. }
}

// The claims say nothing about a call that panics, so this takes the largest moments that a job can
// have through both searches and the report.
test "a job at the ends of every range is answered" {
  resistance: Resistance = each(0.001, 10_000_000)
  start: Weight = each(0.001, 5_000_000)
  far: Position = each(-1_000, 1_000)
  other: Position = each(-1_000, 1_000)
  row = Row {
    weight: 0.001,
    draft: 1_000,
    balance_point: each(-1_000, 0, 1_000),
    moment_to_trim: resistance,
    moment_to_heel: resistance,
  }

  // The two pours fill the table to its last row.
  half = Tonnes.units((10_000_000_000 - start.units) / 2)
  job = Job {
    ship: Ship {
      hydrostatics: [row, Row { ..row, weight: 10_000_000 }],
      limits: Limits {
        max_draft: 1_000,
        max_end_draft: each(none, 1_000),
        min_stern_draft: each(none, 0, 1_000),
        max_trim_by_head: 1_000,
        max_trim_by_stern: 1_000,
        max_list: 90,
      },
    },
    start: Start { weight: start, forward: far, starboard: each(0, far) },
    pours: [
      Pour { hold: "1", weight: half, forward: far, starboard: far },
      Pour { hold: "2", weight: 10_000_000 - start - half, forward: other, starboard: other },
    ],
  }

  outcome = plan(job)
  expect outcome is not :gave_up(_)
  expect report.describe(job, outcome).ends_with("\n")

  // The planner only searches if she ends within her limits, so run each search by itself too.
  expect search.depth_first(job, max_tries: 8) is not :out_of_tries(_)
  expect (swaps.anneal(job, max_tries: 8) is not none) == (outcome is :planned(_))
}

// With ballast, the weights that move can add up to several times the table's.
test "a job with ballast at the ends of every range is answered" {
  resistance: Resistance = each(0.001, 10_000_000)
  far: Position = each(-1_000, 1_000)
  other: Position = each(-1_000, 1_000)
  row = Row {
    weight: 0.001,
    draft: 1_000,
    balance_point: each(-1_000, 1_000),
    moment_to_trim: resistance,
    moment_to_heel: resistance,
  }

  var job = job_of(
    [Pour { hold: "1", weight: 9_999_999.999, forward: far, starboard: each(0, far) }],
    Start { weight: 10_000_000, forward: far, starboard: each(0, far) },
  )

  job.ship.hydrostatics = [row, Row { ..row, weight: 10_000_000 }]
  job.ship.limits.max_draft = 1_000
  job.ballast = [Discharge { tank: "1", weight: 9_999_999.999, forward: other, starboard: other }]

  outcome = plan(job)
  expect outcome is not :gave_up(_)
  expect report.describe(job, outcome).ends_with("\n")
  expect search.depth_first(job, max_tries: 8) is not :out_of_tries(_)
  expect (swaps.anneal(job, max_tries: 8) is not none) == (outcome is :planned(_))
}
