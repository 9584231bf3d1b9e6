// Compares the planner with a model that's written from the spec. The model works in floats and in
// tonnes and metres, tries every order, and calls none of the library's functions.
import random
import ./hydrostatics { Row }
import ./job { Action, Discharge, Job, Pour, Start }
import ./outcome { Attempt, Outcome, Oversized, Prospect, Step }
import ./planner
import ./ship { Condition, Limits, Ship }
import ./units { Degrees, Metres, TonneMetres, Tonnes }

pub data Figures { draft: F64, trim: F64, list: F64 }

pub fn Figures.bow(self) -> F64 { @draft - @trim / 2.0 }

pub fn Figures.stern(self) -> F64 { @draft + @trim / 2.0 }

// Far below the gap between a limit and any other figure that these jobs can reach.
const float_error = 1e-11

// A sum of floats that should be the last row's weight can come out just above it.
fn table_value(rows: [Row], weight: F64, column: fn(Row) -> F64) -> F64 {
  above = 1
    + (rows[1..].find_where(row => F64(row.weight) >= weight - float_error)
      else panic("the table is long enough"))
  (low, high) = (rows[above - 1], rows[above])
  part = (weight - F64(low.weight)) / F64(high.weight - low.weight)
  column(low) + part * (column(high) - column(low))
}

pub fn actions_of(job: Job) -> List<Action> {
  job.pours.map(pour => Action.pour(pour)) + job.ballast.map(water => Action.pump(water))
}

// The weight that an action puts aboard, and where.
data Change { weight: Tonnes, forward: Metres, starboard: Metres }

fn change_by(action: Action) -> Change {
  match action {
    :pour(cargo) => Change {
      weight: cargo.weight,
      forward: cargo.forward,
      starboard: cargo.starboard,
    }
    :pump(water) => Change {
      weight: -water.weight,
      forward: water.forward,
      starboard: water.starboard,
    }
  }
}

fn weight_after(job: Job, done: [Action]) -> Tonnes {
  job.start.weight + done.sum(action => change_by(action).weight)
}

fn is_in_table(job: Job, weight: Tonnes) -> Bool {
  rows = job.ship.hydrostatics
  rows.any(row => row.weight <= weight) and rows.any(row => row.weight >= weight)
}

pub fn stays_in_table(job: Job, order: [Action]) -> Bool {
  every count in 1..=order.size { is_in_table(job, weight_after(job, order[..count])) }
}

pub fn figures_after(job: Job, done: [Action]) -> Figures {
  var weight = F64(job.start.weight)
  var forward = weight * F64(job.start.forward), starboard = weight * F64(job.start.starboard)
  for action in done {
    change = change_by(action)
    weight += F64(change.weight)
    forward += F64(change.weight) * F64(change.forward)
    starboard += F64(change.weight) * F64(change.starboard)
  }

  rows = job.ship.hydrostatics
  lever = table_value(rows, weight, row => F64(row.balance_point)) - forward / weight
  Figures {
    draft: table_value(rows, weight, row => F64(row.draft)),
    trim: weight * lever / table_value(rows, weight, row => F64(row.moment_to_trim)) / 100.0,
    list: starboard / table_value(rows, weight, row => F64(row.moment_to_heel)),
  }
}

pub fn is_within_limits(job: Job, done: [Action]) -> Bool {
  if not is_in_table(job, weight_after(job, done)) { return false }
  (figures, limits) = (figures_after(job, done), job.ship.limits)
  figures.draft <= F64(limits.max_draft) + float_error
    and (limits.max_end_draft is not some(depth)
      or max(figures.bow(), figures.stern()) <= F64(depth) + float_error)
    and (limits.min_stern_draft is not some(least) or figures.stern() >= F64(least) - float_error)
    and figures.trim <= F64(limits.max_trim_by_stern) + float_error
    and -figures.trim <= F64(limits.max_trim_by_head) + float_error
    and figures.list.abs() <= F64(limits.max_list) + float_error
}

// Says whether the last of these actions drops cargo into water.
fn ends_wet(job: Job, done: [Action]) -> Bool {
  some(:pour(cargo)) = done.last() else return false
  var in_hold: Tonnes = 0
  for water in job.ballast {
    if water.hold == cargo.hold { in_hold += water.weight }
  }

  for action in done {
    if action is :pump(water) and water.hold == cargo.hold { in_hold -= water.weight }
  }

  in_hold > 0
}

pub fn stays_safe_and_dry(job: Job, order: [Action]) -> Bool {
  every count in 1..=order.size {
    is_within_limits(job, order[..count]) and not ends_wet(job, order[..count])
  }
}

// How many of the actions that are left can follow, in the best of all their orders.
fn longest_run(job: Job, done: [Action], left: [Action]) -> Int {
  var longest = 0
  for i, action in left {
    next = done + [action]
    if is_within_limits(job, next) and not ends_wet(job, next) {
      longest = max(longest, 1 + longest_run(job, next, left[..i] + left[i + 1..]))
    }
  }

  longest
}

pub fn some_order_works(job: Job) -> Bool {
  longest_run(job, [], actions_of(job)) == actions_of(job).size
}

// How far the pour takes her past a limit from the best place within them, if it's made at
// `weight`. That's in metres of trim or degrees of list, whichever is more, and it's 0 or less if
// the pour fits.
pub fn miss_at(ship: Ship, pour: Pour, weight: F64) -> F64 {
  (rows, limits, after) = (ship.hydrostatics, ship.limits, weight + F64(pour.weight))
  (by_head, by_stern) = (F64(limits.max_trim_by_head), F64(limits.max_trim_by_stern))
  [from_head, from_stern] = [-by_head, by_stern].map(trim => {
    forward = weight * table_value(rows, weight, row => F64(row.balance_point))
      - 100.0 * trim * table_value(rows, weight, row => F64(row.moment_to_trim))
      + F64(pour.weight) * F64(pour.forward)

    (after * table_value(rows, after, row => F64(row.balance_point)) - forward)
      / table_value(rows, after, row => F64(row.moment_to_trim)) / 100.0
  }) else panic("there are two limits")

  starboard = F64(pour.weight) * F64(pour.starboard).abs()
    - F64(limits.max_list) * table_value(rows, weight, row => F64(row.moment_to_heel))

  list = starboard / table_value(rows, after, row => F64(row.moment_to_heel))
  max(max(from_head - by_stern, -from_stern - by_head), list - F64(limits.max_list))
}

// Tries the pour first, and then at each weight in turn, `step` apart.
pub fn is_too_big(job: Job, pour: Pour, step: Tonnes) -> Bool {
  if is_within_limits(job, [:pour(pour)]) and not ends_wet(job, [:pour(pour)]) { return false }
  var weight: Tonnes = job.start.weight - job.ballast.sum(water => water.weight)
  while weight + pour.weight <= job.start.weight + job.pours.sum(other => other.weight) {
    is_covered = is_in_table(job, weight) and is_in_table(job, weight + pour.weight)
    if is_covered and miss_at(job.ship, pour, F64(weight)) <= float_error { return false }
    weight += step
  }

  true
}

// Draws from few values, so that equal pours and ties are common. With several holds, so are pours
// that differ only in their hold.
pub fn random_job(seed: u64, holds: Int) -> Job {
  var rng = random.new(seed)
  rows = List.filled_by(4, i => Row {
    weight: Tonnes(900 + 700 * i),
    draft: Metres.units(1_000 * i + 100 * rng.below(10)),
    balance_point: Metres.units(50 * (rng.below(5) - 2)),
    moment_to_trim: TonneMetres(8 + rng.below(8)),
    moment_to_heel: TonneMetres(800 + 100 * rng.below(8)),
  })

  limits = Limits {
    max_draft: Metres.units(2_000 + 500 * rng.below(4)),
    max_trim_by_head: Metres.units(250 * rng.below(6)),
    max_trim_by_stern: Metres.units(250 * rng.below(6)),
    max_list: Degrees.units(250 * rng.below(6)),
  }

  start = Start {
    weight: 1_000,
    forward: Metres.units(200 * (rng.below(7) - 3)),
    starboard: Metres.units(100 * (rng.below(3) - 1)),
  }

  pours = List.filled_by(rng.below(8), i => Pour {
    hold: "No. {1 + i % holds}",
    weight: Tonnes(100 + 100 * rng.below(2)),
    forward: Metres(4 * (rng.below(5) - 2)),
    starboard: Metres(4 * (rng.below(3) - 1)),
  })

  Job { ship: Ship { hydrostatics: rows, limits }, start, pours }
}

// A job with up to four pours and one to three discharges. She starts and ends within her table,
// but often so near one end of it that some orders leave it.
pub fn random_ballasted_job(seed: u64) -> Job {
  var rng = random.new(~seed), job = random_job(seed, holds: 2)
  job.pours.truncate(4)
  job.ballast = List.filled_by(1 + rng.below(3), _ => Discharge {
    tank: "Tank {rng.below(2)}",
    weight: Tonnes(100 + 100 * rng.below(2)),
    forward: Metres(4 * (rng.below(5) - 2)),
    starboard: Metres(4 * (rng.below(3) - 1)),
    hold: job.pours.get(rng.below(8))?.hold,
  })

  gain = weight_after(job, actions_of(job)) - job.start.weight
  spare = Tonnes(100 * rng.below(2))
  job.start.weight = if rng.below(2) == 0 {
    900 + spare - min(gain, 0)
  } else {
    3_000 - spare - max(gain, 0)
  }

  job.ship.limits.max_draft = Metres.units(3_500 + 500 * rng.below(4))
  job
}

// The same job, in a berth that's little deeper than she is when she's loaded.
pub fn in_shallow_berth(take job: Job, seed: u64) -> Job {
  var rng = random.new(seed)
  loaded = figures_after(job, actions_of(job))
  deepest = (1_000.0 * max(loaded.bow(), loaded.stern())).to_int() else panic("it's finite")
  job.ship.limits.max_end_draft = Metres.units(max(deepest - 10, 0) + rng.below(100))
  job
}

// The same job, with a least draft that's within a millimetre of her stern's after some of its
// steps, where rounding matters most.
pub fn with_least_stern(take job: Job, seed: u64) -> Job {
  var rng = random.new(seed +% 1), done = actions_of(job)
  rng.shuffle(edit done)
  done.truncate(1 + rng.below(3))
  if not stays_in_table(job, done) { done.clear() }

  // With a limit far deeper than her loaded stern, the job would never reach either search.
  stern = min(figures_after(job, done).stern(), figures_after(job, actions_of(job)).stern())
  below = (1_000.0 * stern).to_int() else panic("it's finite")
  job.ship.limits.min_stern_draft = Metres.units(max(below, 0) + rng.below(2))
  job
}

// `shown` has to be `exact` rounded away from zero, to three places.
fn is_rounded(shown: F64, exact: F64) -> Bool {
  (shown - exact).abs() < 0.001 + float_error and shown.abs() >= exact.abs() - float_error
}

pub fn expect_figures(job: Job, done: [Action], condition: Condition) {
  figures = figures_after(job, done)
  expect condition.weight == weight_after(job, done)
  expect is_rounded(F64(condition.draft), figures.draft)
  expect is_rounded(F64(condition.bow_draft), figures.bow())
  expect is_rounded(F64(condition.stern_draft), figures.stern())
  expect is_rounded(F64(condition.trim), figures.trim)
  expect is_rounded(F64(condition.list), figures.list)
  expect 0.0 <= figures.stern() + float_error - F64(condition.stern_draft_rounded_down()) < 0.001
}

// Returns the job's actions that the steps leave out.
pub fn expect_safe_steps(job: Job, steps: [Step]) -> List<Action> {
  var done = List<Action>(), left = actions_of(job)
  for step in steps {
    done.push(left.remove(left.find(step.action) else panic("the job has no such action left")))
    expect is_within_limits(job, done) and not ends_wet(job, done)
    expect_figures(job, done, step.condition)
  }

  left
}

pub fn expect_sound_plan(job: Job, steps: [Step]) { expect expect_safe_steps(job, steps) == [] }

pub fn expect_sound_attempt(job: Job, attempt: Attempt) {
  expect oversized_in(job) == []
  left = expect_safe_steps(job, attempt.steps)
  expect attempt.next.map(step => step.action)
    == Set.of(actions_of(job).filter(action => left.has(action))).keys()
  expect attempt.next.sum(step => step.count) == left.size
  for step in attempt.next {
    expect step.count == left.count(action => action == step.action)
    expect_prospect(job, attempt.steps.map(made => made.action) + [step.action], step.prospect)
  }
}

// `prospect` has to say what comes of the last of these actions.
fn expect_prospect(job: Job, done: [Action], prospect: Prospect) {
  if ends_wet(job, done) {
    expect prospect == :hold_has_ballast
  } else if not is_in_table(job, weight_after(job, done)) {
    expect prospect == :beyond_table(weight_after(job, done))
  } else {
    :floats(condition) = prospect else panic("she has figures")
    expect_figures(job, done, condition)
  }
}

// The different pours that are too big, in the job's order. It only tries every tenth tonne, which
// is enough for the tests' jobs. fit.tests has jobs for which it tries every kilogram.
pub fn oversized_in(job: Job) -> List<Oversized> {
  var oversized = List<Oversized>()
  for i, pour in job.pours {
    if job.pours.find(pour) == i and is_too_big(job, pour, step: 10) {
      oversized.push(Oversized { pour, count: job.pours.count(other => other == pour) })
    }
  }

  oversized
}

pub fn expect_sound_oversized(job: Job, oversized: [Oversized]) {
  expect is_within_limits(job, actions_of(job))
  expect not oversized.is_empty() and oversized == oversized_in(job)
}

type Family = one_hold | three_holds | ballasted

fn Family.job(self, seed: u64) -> Job {
  match self {
    :one_hold => random_job(seed, holds: 1)
    :three_holds => random_job(seed, holds: 3)
    :ballasted => random_ballasted_job(seed)
  }
}

// Plans the job, and checks whichever answer it gets against trying every order.
fn checked_outcome(job: Job) -> Outcome {
  outcome = planner.plan(job)
  match outcome {
    :planned(steps) => expect_sound_plan(job, steps)
    :ends_outside_limits(_) => expect not is_within_limits(job, actions_of(job))
    :too_big(oversized) => {
      expect_sound_oversized(job, oversized)
      expect not some_order_works(job)
    }
    :no_order_works(attempt) => {
      expect_sound_attempt(job, attempt)
      expect attempt.steps.size == longest_run(job, [], actions_of(job)) < actions_of(job).size
    }
    :gave_up(_) => panic("seven pours need few tries")
  }

  outcome
}

test "the planner agrees with trying every order" {
  family = each(Family.all)
  outcomes = List.filled_by(10_000, seed => checked_outcome(family.job(u64(seed))))

  // The jobs have to reach each of these answers, or this test would show little.
  expect outcomes.count(outcome => outcome is :planned(_)) >= 500
  expect outcomes.count(outcome => outcome is :too_big(_)) >= 100
  expect outcomes.count(outcome => outcome is :no_order_works(_)) >= 100
}

test "with a limit on her ends, the planner agrees with trying every order" {
  set_time_limit(120s)
  family: Family = each(:three_holds, :ballasted)
  (is_shallow, has_least_stern) = each((true, false), (false, true), (true, true))
  var reordered = 0, ruled_out = 0
  for seed in 0..10_000 {
    free = family.job(u64(seed))
    berthed = if is_shallow { in_shallow_berth(free, u64(seed)) } else { free }
    job = if has_least_stern { with_least_stern(berthed, u64(seed)) } else { berthed }
    outcome = checked_outcome(job)
    if outcome is :planned(_) and planner.plan(free) != outcome { reordered += 1 }
    if outcome is :no_order_works(_) and some_order_works(free) { ruled_out += 1 }
  }

  // The limit has to change some orders and rule out others, or this test would show little.
  expect reordered >= 20 and ruled_out >= 20
}

test "the jobs with ballast are held up by wet holds, and by both ends of the table" {
  var prospects = List<Prospect>()
  for seed in 0..10_000 {
    if planner.plan(random_ballasted_job(u64(seed))) is :no_order_works(attempt) {
      prospects += attempt.next.map(left => left.prospect)
    }
  }

  expect prospects.count(prospect => prospect is :hold_has_ballast) >= 40
  expect prospects.count(prospect => prospect is :beyond_table(weight) and weight < 900) >= 40
  expect prospects.count(prospect => prospect is :beyond_table(weight) and weight > 3_000) >= 40
}

test "with few tries, the planner gives up or is right" (seed: u64, max_tries: u8) {
  job = each(Family.all).job(seed)
  match planner.plan(job, max_tries) {
    :planned(steps) => expect_sound_plan(job, steps)
    :ends_outside_limits(_) | :too_big(_) | :no_order_works(_) => expect not some_order_works(job)
    :gave_up(attempt) => expect_sound_attempt(job, attempt)
  }
}
