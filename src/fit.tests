import random
import ./barge { job_of, pour_at, water_at }
import ./hydrostatics { Row }
import ./job { Discharge, Start }
import ./model
import ./units { Degrees, Metres, Position, Resistance, TonneMetres, Weight }

// The barge, with another table.
fn job_with(rows: [Row]) -> Job {
  var job = job_of([])
  job.ship.hydrostatics = copy rows
  job
}

fn row_at(
  weight: Weight,
  trim: Resistance = 10,
  heel: Resistance = 1_000,
  balance: Position = 0,
) -> Row {
  Row { weight, draft: 1, balance_point: balance, moment_to_trim: trim, moment_to_heel: heel }
}

// `loaded` is her starting weight, plus this pour and all the others.
fn never_fits(job: Job, pour: Pour, loaded: Tonnes) -> Bool {
  others = Weight.of(loaded - job.start.weight - pour.weight)
  var filled = Job { ..job, pours: [pour] }
  if others is some(weight) { filled.pours.push(Pour { ..pour_at(0), weight }) }
  is_too_big(filled, survey_of(filled), pour)
}

test "a pour that takes her from one limit exactly to the other isn't too big" {
  (ahead, across) = each((1, 0), (-1, 0), (0, 1), (0, -1))
  arm = each(20_000, 20_001)
  pour = pour_at(Metres.units(ahead * arm), Metres.units(across * arm))
  expect never_fits(job_of([]), pour, loaded: 4_000) == (arm > 20_000)
}

test "a pour that fits as the first one isn't too big" {
  job = job_of([], Start { weight: 1_000, forward: -2 })
  expect not never_fits(job, pour_at(30), loaded: 4_000)
  expect never_fits(job, pour_at(30.001), loaded: 4_000)
}

test "limits with no span leave room for no swing at all" {
  var job = job_of([])
  job.ship.limits = Limits { max_draft: 4, max_trim_by_head: 0, max_trim_by_stern: 0, max_list: 0 }
  job.start.forward = 1
  speck = Pour { hold: "1", weight: 0.001, forward: 0 }
  expect not never_fits(job, speck, loaded: 4_000)
  expect never_fits(job, Pour { ..speck, forward: each(-0.001, 0.001) }, loaded: 4_000)
  expect never_fits(job, Pour { ..speck, starboard: each(-0.001, 0.001) }, loaded: 4_000)
}

test "a pour that fits at a single weight isn't too big, if she reaches that weight" {
  job = job_with([
    row_at(1_000),
    row_at(2_999.999),
    row_at(3_000, trim: 20),
    row_at(3_000.001),
    row_at(5_000),
  ])

  // It fits if it takes her from 2,900 t to that row, or from that row to 3,100 t.
  expect never_fits(job, pour_at(30), loaded: 2_999.999)
  expect not never_fits(job, pour_at(30), loaded: each(3_000, 5_000))
  expect not never_fits(
    Job { ..job, start: Start { weight: 3_000, forward: 0 } },
    pour_at(30),
    loaded: 5_000,
  )
  expect never_fits(
    Job { ..job, start: Start { weight: 3_000.001, forward: 0 } },
    pour_at(30),
    loaded: 5_000,
  )
}

test "a pour may be too big for her trim at some weights, and for her list at the rest" {
  job = job_with([row_at(1_000, trim: 10, heel: 2_000), row_at(5_000, trim: 20, heel: 1_000)])
  expect not never_fits(job, pour_at(31, 0), loaded: 5_000)
  expect not never_fits(job, pour_at(0, 31), loaded: 5_000)
  expect never_fits(job, pour_at(31, 31), loaded: 5_000)
  expect not never_fits(job, pour_at(29, 29), loaded: 5_000)
}

test "a pour that only fits once her ballast is out isn't too big" {
  var job = job_with([row_at(1_000), row_at(1_500, trim: 20), row_at(1_500.001), row_at(5_000)])
  job.start.weight = 2_000
  weight: Weight = each(499.999, 500, 1_999.999)
  job.ballast = [Discharge { ..water_at(0), weight }]
  expect never_fits(job, pour_at(30), loaded: 4_000) == (weight < 500)
}

test "a pour that only fits before her ballast is out isn't too big" {
  var job = job_with([row_at(1_000), row_at(4_999.999), row_at(5_000, trim: 20)])
  job.start.weight = 2_000
  job.ballast = [water_at(0)]
  expect never_fits(job, pour_at(30), loaded: 4_999.999)
  expect not never_fits(job, pour_at(30), loaded: each(5_000, 5_100))
  expect never_fits(job, pour_at(30.001), loaded: 5_100)
}

test "a pour that's heavier than the span of the table is too big" {
  job = Job { ..job_of([]), ballast: [water_at(0)] }
  expect not never_fits(job, Pour { ..pour_at(0), weight: 4_000 }, loaded: 5_100)
  expect never_fits(job, Pour { ..pour_at(0), weight: 4_000.001 }, loaded: 5_100)
}

// The weights are so small that the model can try every kilogram. The balance point moves far, so a
// pour often fits best between two rows.
fn tiny_job(seed: u64) -> Job {
  var rng = random.new(seed)
  var job = job_with(
    List.filled_by(
      4,
      i => row_at(
        Tonnes.units(1 + 200 * i + rng.below(100)),
        trim: TonneMetres.units(1 + rng.below(9)),
        heel: TonneMetres.units(100 + rng.below(900)),
        balance: Metres.units(rng.below(8_001) - 4_000),
      ),
    )
  )

  job.ship.limits = Limits {
    max_draft: 1,
    max_trim_by_head: Metres.units(250 * rng.below(3)),
    max_trim_by_stern: Metres.units(250 * rng.below(3)),
    max_list: Degrees.units(250 * rng.below(3)),
  }

  job.start = Start { weight: Tonnes.units(100 + rng.below(100)), forward: 0 }
  job.pours = List.filled_by(2, _ => Pour {
    hold: "1",
    weight: Tonnes.units(1 + rng.below(200)),
    forward: Metres.units(rng.below(20_001) - 10_000),
    starboard: Metres.units(rng.below(2) * (rng.below(10_001) - 5_000)),
  })

  job
}

// Adds a discharge and a pour, which often take her weight past the two ends of the table.
fn add_tiny_ballast(edit job: Job, seed: u64) {
  var rng = random.new(~seed)
  job.start.weight = Tonnes.units(100 + rng.below(500))
  weight = Tonnes.units(1 + rng.below(job.start.weight.units - 1))
  job.ballast.push(Discharge { ..water_at(0), weight, hold: "{1 + rng.below(2)}" })
  job.pours.push(Pour { hold: "2", weight: Tonnes.units(1 + rng.below(100)), forward: 0 })
}

test "the answer is the same as by trying every kilogram" {
  set_time_limit(120s)
  has_ballast = each(false, true)
  var too_big = 0
  for seed in 0..10_000 {
    var job = tiny_job(u64(seed))
    if has_ballast { add_tiny_ballast(edit job, u64(seed)) }
    loaded = job.start.weight + job.pours.sum(pour => pour.weight)
    answer = never_fits(job, job.pours[0], loaded)
    expect answer == model.is_too_big(job, job.pours[0], step: 0.001)
    if answer { too_big += 1 }
  }

  expect 2_000 <= too_big <= 8_000
}

test "a pour that only fits between two rows isn't too big" {
  // Made at 1,000 t + x, a pour of 2,000 t adds 3,000 - x * x / 1,000 t m to her buoyancy's moment,
  // and she has 2,000 + x t m of room. That comes to 5,000 t m at both rows, and 5,250 half way.
  job = job_with([
    row_at(1_000),
    row_at(2_000, trim: 20, balance: 1),
    row_at(3_000, balance: 1),
    row_at(5_000, balance: 1),
  ])

  pour = Pour { hold: "1", weight: 2_000, forward: 2.625 }
  expect not never_fits(job, pour, loaded: 4_000)
  expect never_fits(job, pour, loaded: 3_499.999)
  expect never_fits(job, Pour { ..pour, forward: 2.626 }, loaded: 4_000)
}

test "the ends of every range don't overflow" {
  resistance: Resistance = each(0.001, 10_000_000)
  far: Position = each(-1_000, 1_000)
  var job = job_with([
    row_at(0.001, trim: resistance, heel: resistance, balance: far),
    row_at(10_000_000, trim: resistance, heel: resistance, balance: each(far, -far)),
  ])

  room: Metres = each(0, 1_000)
  job.ship.limits = Limits {
    max_draft: 0,
    max_trim_by_head: room,
    max_trim_by_stern: room,
    max_list: 90,
  }

  job.start.weight = 0.001
  pour = Pour {
    hold: "1",
    weight: each(0.001, 5_000_000, 9_999_999.999),
    forward: each(-1_000, 1_000),
    starboard: far,
  }

  answer = never_fits(job, pour, loaded: 10_000_000)
  expect not answer or model.miss_at(job.ship, pour, 0.001) > 0.0
}
