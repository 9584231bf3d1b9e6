// Plans a ship of real size and shape: seven holds, and about 63,000 t of cargo in 20 to 42 pours.
// She's tried with and without ballast, with wing tanks, and in a tight berth.
//
// No claim says that either search finds an order for so many different pours, since that depends
// on what it tries first. The seeds are fixed, because the planner may give up on a rare job.
import random
import ./examples
import ./job { Action, Discharge, Job, Pour }
import ./model
import ./planner
import ./search
import ./ship { Limits }
import ./units { Degrees, Metres, Tonnes }

// How far forward of midships the middle of each hold is, in metres.
const hold_centres = [78, 54, 29, 4, -21, -46, -70]

// A pour of 80% to 120% of its share of the cargo, within a few metres of the middle of its hold.
fn random_pour(edit rng: random.Rng, hold: Int, pour_count: Int) -> Pour {
  Pour {
    hold: "{hold + 1}",
    weight: Tonnes(630 * (80 + rng.below(41)) / pour_count),
    forward: Metres.units(1_000 * hold_centres[hold] + 100 * (rng.below(81) - 40)),
    starboard: Metres.units(100 * (rng.below(21) - 10)),
  }
}

// The narrowest limits on trim and list that this order keeps.
fn narrowest_limits(job: Job, order: [Action]) -> Limits {
  var by_head = 0.0, by_stern = 0.0, list = 0.0
  for count in 1..=order.size {
    figures = model.figures_after(job, order[..count])
    by_head = max(by_head, -figures.trim)
    by_stern = max(by_stern, figures.trim)
    list = max(list, figures.list.abs())
  }

  Limits {
    max_draft: 14.36,
    max_trim_by_head: Metres.units(thousandths_above(by_head)),
    max_trim_by_stern: Metres.units(thousandths_above(by_stern)),
    max_list: Degrees.units(thousandths_above(list)),
  }
}

fn thousandths_above(value: F64) -> Int {
  (value * 1_000.0).ceil().to_int() else panic("the figure is finite")
}

fn width(limits: Limits) -> Int {
  limits.max_trim_by_head.units + limits.max_trim_by_stern.units + limits.max_list.units
}

// Improves `order` by swapping steps, apart from the first `fixed`, and sets the job's limits to
// just what it then needs.
fn tighten(edit rng: random.Rng, edit job: Job, edit order: List<Action>, fixed: Int) {
  job.ship.limits = narrowest_limits(job, order)
  for _ in 0..300 {
    (a, b) = (fixed + rng.below(order.size - fixed), fixed + rng.below(order.size - fixed))
    order.swap(a, b)
    limits = if model.stays_in_table(job, order) {
      some(narrowest_limits(job, order))
    } else {
      none
    }

    if limits is some(narrower) and width(narrower) <= width(job.ship.limits) {
      job.ship.limits = narrower
    } else {
      order.swap(a, b)
    }
  }
}

// A job that's known to have an order, with no room to spare. Listing its pours by hold hides it.
pub fn solvable_job(seed: u64, pour_count: Int) -> Job {
  var rng = random.new(seed), job = examples.bulk_carrier()
  job.pours = List.filled_by(pour_count, i => random_pour(edit rng, i % 7, pour_count))
  var order = model.actions_of(job)
  rng.shuffle(edit order)
  tighten(edit rng, edit job, edit order, fixed: 0)

  job.pours = order.filter_map(action => if action is :pour(pour) { some(pour) } else { none })
  job.pours.sort_by(pour => (pour.hold[..], pour.weight))
  job
}

test "the example bulk carrier is planned" {
  :planned(steps) = planner.plan(examples.bulk_carrier()) else panic("an order works")
  model.expect_sound_plan(examples.bulk_carrier(), steps)
}

test "a big pour that has to come first is made first" {
  set_time_limit(120s)

  // She arrives 2.39 m by the stern, and the big pour takes her from there to 0.21 m by the head.
  var job = examples.bulk_carrier()
  job.ship.limits.max_trim_by_stern = 1.5
  job.pours[0].weight = 3_000
  :planned(steps) = planner.plan(job) else panic("an order works")
  model.expect_sound_plan(job, steps)
  expect steps[0].action == :pour(job.pours[0])
}

test "a real cargo that has an order is planned, in a hundredth of the default tries" {
  set_time_limit(120s)
  var backed_out = 0
  for pour_count in 20..=40 {
    for seed in 0..3 {
      job = solvable_job(u64(100 * pour_count + seed), pour_count)
      :planned(steps) = planner.plan(job, planner.default_max_tries / 100)
        else panic("no plan for {pour_count} pours, with seed {seed}")
      model.expect_sound_plan(job, steps)

      // These tries are only enough to go straight through.
      if planner.plan(job, pour_count * pour_count) is :gave_up(_) { backed_out += 1 }
    }
  }

  // Many of the jobs have to lead into dead ends, or this test would show little.
  expect backed_out >= 15
}

// A discharge of 70% to 130% of one of the example's, up to `spread` decimetres off the centreline.
fn random_discharge(edit rng: random.Rng, like: Discharge, spread: Int) -> Discharge {
  Discharge {
    ..like,
    weight: Tonnes.units(like.weight.units * (70 + rng.below(61)) / 100),
    starboard: Metres.units(100 * (rng.below(2 * spread + 1) - spread)),
  }
}

// As `solvable_job`, with the example's seven tanks. In half of these jobs, the load line and the
// berth have no room to spare either. With `has_least_stern`, nor has the propeller.
pub fn solvable_job_in_ballast(seed: u64, pour_count: Int, has_least_stern: Bool = false) -> Job {
  var rng = random.new(seed), job = examples.in_ballast()
  spread = 10 * rng.below(2)
  job.pours = List.filled_by(pour_count, i => random_pour(edit rng, i % 7, pour_count))
  job.ballast = job.ballast.map(water => random_discharge(edit rng, water, spread))

  // The hold's ballast comes first, and stays first.
  var order = model.actions_of(job)
  loop {
    rng.shuffle(edit order)
    order.sort_by(action => action.place() != "Hold 4")
    if model.stays_in_table(job, order) { break }
  }

  tighten(edit rng, edit job, edit order, fixed: 1)
  if rng.below(2) == 0 { narrow_drafts(edit job, order) }
  if has_least_stern {
    job.ship.limits.min_stern_draft = shallowest_stern(job, order)
  }

  job
}

fn shallowest_stern(job: Job, order: [Action]) -> Metres {
  var stern = F64.infinity()
  for count in 1..=order.size {
    stern = min(stern, model.figures_after(job, order[..count]).stern())
  }

  Metres.units(-thousandths_above(-stern))
}

fn narrow_drafts(edit job: Job, order: [Action]) {
  var mean = 0.0, end = 0.0
  for count in 1..=order.size {
    figures = model.figures_after(job, order[..count])
    mean = max(mean, figures.draft)
    end = max(end, max(figures.bow(), figures.stern()))
  }

  job.ship.limits.max_draft = Metres.units(thousandths_above(mean))
  job.ship.limits.max_end_draft = Metres.units(thousandths_above(end))
}

test "the example in ballast is planned, with her stern at 6 m or deeper" {
  :planned(steps) = planner.plan(examples.in_ballast()) else panic("an order works")
  model.expect_sound_plan(examples.in_ballast(), steps)
  expect steps.all(step => step.condition.stern_draft_rounded_down() >= 6)
}

test "a real cargo with ballast that has an order is planned" {
  set_time_limit(120s)
  has_least_stern = each(false, true)
  for pour_count in 21..=42 {
    for seed in 0..3 {
      job = solvable_job_in_ballast(u64(100 * pour_count + seed), pour_count, has_least_stern)
      :planned(steps) =
        planner.plan(job) else panic("no plan for {pour_count} pours, with seed {seed}")
      model.expect_sound_plan(job, steps)
    }
  }
}

fn varied(edit rng: random.Rng, weight: Tonnes, percent: Int) -> Tonnes {
  Tonnes.units(weight.units * (1_000 - 10 * percent + rng.below(20 * percent + 1)) / 1_000)
}

// The example with wing tanks, with weights that vary by up to 15%, wings 5 to 8 m out, and 2 to 4
// degrees of list. Returns none if even the lightest wing may list her too far by itself.
fn job_with_wing_tanks(edit rng: random.Rng) -> Job? {
  var job = examples.wing_tanks()
  arm = 5_000 + rng.below(3_001)
  for edit pour in job.pours { pour.weight = varied(edit rng, pour.weight, 15) }
  for edit water in job.ballast {
    water.weight = varied(edit rng, water.weight, 15)
    water.starboard = Metres.units(arm * water.starboard.units.sign())
  }

  job.ship.limits.max_list = Degrees.units(2_000 + rng.below(2_001))
  room = 4_600.0 * F64(job.ship.limits.max_list)  // That's her least moment to heel.
  wings = job.ballast.filter(water => water.starboard != 0)
  if wings.all(wing => F64(wing.weight) * F64(wing.starboard).abs() > room) { return none }
  job
}

// The example in a tight berth, with pours that vary by up to 7%, and a centimetre to spare under
// her when she's loaded.
fn job_in_tight_berth(edit rng: random.Rng) -> Job {
  var job = examples.tight_berth()
  for edit pour in job.pours { pour.weight = varied(edit rng, pour.weight, 7) }

  loaded = model.figures_after(job, model.actions_of(job))
  job.ship.limits.max_draft = Metres.units(thousandths_above(loaded.draft) + 10)
  job.ship.limits.max_end_draft =
    Metres.units(thousandths_above(max(loaded.bow(), loaded.stern())) + 10)
  job
}

test "nine in ten jobs with wing tanks, or in a tight berth, are planned with few tries" {
  set_time_limit(300s)
  has_wing_tanks = each(false, true)
  var rng = random.new(1), planned = 0, unplanned = 0
  while planned + unplanned < 30 {
    drawn: Job? = if has_wing_tanks {
      job_with_wing_tanks(edit rng)
    } else {
      job_in_tight_berth(edit rng)
    }

    job = drawn else continue
    if not model.is_within_limits(job, model.actions_of(job)) { continue }
    if planner.plan(job, planner.default_max_tries / 40) is :planned(steps) {
      model.expect_sound_plan(job, steps)
      planned += 1
    } else {
      unplanned += 1
    }
  }

  expect planned >= 27
}

// The most pours that any order makes within limits, where each kind comes `repeats` times. This
// goes through the selections of one pour, then of two, and so on.
fn longest_run(job: Job, kinds: [Pour], repeats: Int) -> Int {
  var reached = Set.of([List.filled(kinds.size, 0)])
  for made in 0..job.pours.size {
    var next = Set<List<Int>>()
    for counts in reached {
      for kind, count in counts {
        if count == repeats { continue }
        var more = copy counts
        more[kind] += 1
        next.add(more)
      }
    }

    next.retain(counts => {
      var aboard = List<Action>()
      for kind, count in counts { aboard.grow_by(count, :pour(kinds[kind])) }
      model.is_within_limits(job, aboard)
    })

    if next.is_empty() { return made }
    reached = next
  }

  job.pours.size
}

test "seven holds of equal pours are settled as by trying every selection" {
  set_time_limit(120s)
  var planned = 0, ruled_out = 0
  for seed in 0..120 {
    var rng = random.new(u64(seed)), job = examples.bulk_carrier()
    repeats = 3 + rng.below(3)
    kinds = List.filled_by(7, hold => random_pour(edit rng, hold, 7 * repeats))
    job.pours = kinds.flat_map(kind => List.filled(repeats, kind))

    // She ends inside these limits, but there's only about as much room as one end pour needs.
    loaded = model.figures_after(job, model.actions_of(job))
    job.ship.limits = Limits {
      max_draft: 14.36,
      max_trim_by_head: Metres.units(thousandths_above(max(-loaded.trim, 0.0)) + rng.below(500)),
      max_trim_by_stern: Metres.units(thousandths_above(max(loaded.trim, 0.0)) + rng.below(1_500)),
      max_list: Degrees.units(thousandths_above(loaded.list.abs()) + rng.below(200)),
    }

    longest = longest_run(job, kinds, repeats)
    match planner.plan(job) {
      :planned(steps) => {
        model.expect_sound_plan(job, steps)
        expect longest == job.pours.size
        planned += 1
      }
      :too_big(oversized) => {
        model.expect_sound_oversized(job, oversized)
        expect longest < job.pours.size

        // The planner had no need to search, so run the depth-first search by itself too.
        expect search.depth_first(job, planner.default_max_tries) is :exhausted(run)
          and run.size == longest
      }
      :no_order_works(attempt) => {
        model.expect_sound_attempt(job, attempt)
        expect attempt.steps.size == longest < job.pours.size
        ruled_out += 1
      }
      :ends_outside_limits(_) | :gave_up(_) => panic("the planner should settle seed {seed}")
    }
  }

  expect planned >= 20 and ruled_out >= 20
}
