// The library's way in: `plan` takes a loading job, and orders its pours or says why it didn't.
import ./fit
import ./hydrostatics
import ./job { Job, Pour }
import ./search
import ./ship { Condition, Load, Ship }
import ./units { Tonnes }

// A pour, and how the ship floats after it.
pub data Step { pour: Pour, condition: Condition }

// The furthest that a search got. `next` has each different pour that was left.
pub data Attempt { steps: List<Step>, next: List<Leftover> }

// A pour, how many like it are left, and how the ship would float if one of them came next.
pub data Leftover { pour: Pour, count: Size, condition: Condition }

// A pour that's too big to fit anywhere, and how many like it the job has.
pub data Oversized { pour: Pour, count: Size }

pub type Outcome =
  | planned(steps: List<Step>)
  | ends_outside_limits(Condition)  // No order works, since they all end in this condition.
  | too_big(List<Oversized>)        // No order works, since these pours fit nowhere.
  | no_order_works(Attempt)         // The search ruled out every order.
  | gave_up(Attempt)                // The search ran out of tries, and an order may still exist.

pub type Occasion = starting | loaded

pub data BeyondTable { occasion: Occasion, weight: Tonnes, lowest: Tonnes, highest: Tonnes }

BeyondTable is Shown {
  fn text(self) -> Text {
    "the {@occasion} weight of {@weight} t is beyond the hydrostatic table, which runs from {@lowest} t to {@highest} t"
  }
}

// This takes a few seconds to use up.
pub const default_max_tries = 20_000_000

pub fn plan(job: Job, max_tries: Size = default_max_tries) -> Outcome {
  spec rows = job.ship.hydrostatics
  spec limits = job.ship.limits

  claim terminates

  // A job is refused exactly when the ship starts or ends at a weight beyond the table.
  claim fails
    == (job.start.weight < rows[0].weight
      or job.kilograms(job.pours) > rows[rows.size - 1].weight.units)

  // A refusal gives that weight, and the table's own range.
  claim if fails BeyondTable { occasion, weight, lowest, highest } {
    weight.units == job.kilograms(if occasion is :starting { [] } else { job.pours })
      and not (lowest <= weight <= highest)
      and lowest == rows[0].weight
      and highest == rows[rows.size - 1].weight
  }

  // A plan has each pour once, and the ship is within every limit after each.
  claim if succeeds and result is :planned(steps) { job.is_solved_by(steps.map(step => step.pour)) }

  // Each step has the ship's figures after that pour.
  claim if succeeds and result is :planned(steps) { has_true_figures(job, steps) }

  // The officer is never handed a plan that shows the ship too deep or leaning too far.
  claim if succeeds and result is :planned(steps) {
    every step in steps {
      step.condition.draft <= limits.max_draft
        and -limits.max_trim_by_head <= step.condition.trim <= limits.max_trim_by_stern
        and -limits.max_list <= step.condition.list <= limits.max_list
    }
  }

  // Nor one that grounds her in the berth.
  claim if succeeds and result is :planned(steps) and limits.max_end_draft is some(depth) {
    every step in steps {
      step.condition.bow_draft <= depth and step.condition.stern_draft <= depth
    }
  }

  // A cargo that could have been loaded is never called impossible.
  claim if succeeds and result is :ends_outside_limits(_) | :too_big(_) | :no_order_works(_) {
    every order: List<Pour> { not job.is_solved_by(order) }
  }

  // A cargo that would end outside the limits is always told so, however few the tries.
  claim if succeeds and not job.pours.is_empty() {
    (result is :ends_outside_limits(_)) == not job.is_safe_with(job.pours)
  }

  // Any other cargo with a pour that's too big is told that, however few the tries.
  claim if succeeds and result is not :ends_outside_limits(_) {
    (result is :too_big(_))
      == any pour in job.pours { fit.never_fits(job, pour, job.kilograms(job.pours)) }
  }

  claim if succeeds and result is :too_big(oversized) { shows_what_is_too_big(job, oversized) }

  // It only gives up if it had too few tries to look at every selection of the pours.
  claim if succeeds and result is :gave_up(_) { max_tries < search.enough_tries(job.pours) }

  // So the default settles any 19 pours, and seven holds that each take up to seven equal pours.
  claim if succeeds and result is :gave_up(_) and max_tries >= default_max_tries {
    job.pours.size > 19
      and (search.kinds_of(job.pours).size > 7
        or any pour in job.pours { job.pours.count_of(pour) > 7 })
  } by {
    search.tries_for_few_pours(job.pours)
    search.tries_for_few_kinds(job.pours)
  }

  // The figures that explain a failure are the ship's own too.
  claim if succeeds and result is :ends_outside_limits(condition) {
    job.floats_as(condition, job.pours) and not limits.allow(condition)
  }

  claim if succeeds and result is :no_order_works(attempt) | :gave_up(attempt) {
    order = attempt.steps.map(step => step.pour)
    job.can_begin_with(order)
      and has_true_figures(job, attempt.steps)
      and shows_what_is_left(job, order, attempt.next)
  }

  // Every weight on the way lies between these two. Checking them first also bounds the moments.
  check_weight(job.ship, :starting, job.start.weight)
  check_weight(job.ship, :loaded, job.start.weight + job.pours.sum(pour => pour.weight))

  loaded = total_load(job, job.pours)
  if not job.pours.is_empty() and job.ship.safe_condition(loaded) is none {
    prove every order: List<Pour> { not job.is_solved_by(order) } by {
      job.every_order_ends_alike(order)
    }

    return :ends_outside_limits(condition_of(job.ship, loaded))
  }

  oversized = oversized_pours(job, Tonnes.units(loaded.kilograms))
  if not oversized.is_empty() {
    prove every order: List<Pour> { not job.is_solved_by(order) } by {
      fit.no_order_has(job, oversized[0].pour, order)
    }

    return :too_big(oversized)
  }

  match search.find_order(job, max_tries) {
    :found(order) => :planned(steps_of(job, order))
    :exhausted(furthest) => :no_order_works(attempt_of(job, furthest))
    :out_of_tries(furthest) => :gave_up(attempt_of(job, furthest))
  }
}

fn check_weight(ship: Ship, occasion: Occasion, weight: Tonnes) {
  rows = ship.hydrostatics
  if not hydrostatics.covers(rows, weight) {
    fail BeyondTable {
      occasion,
      weight,
      lowest: rows[0].weight,
      highest: rows[rows.size - 1].weight,
    }
  }
}

fn oversized_pours(job: Job, loaded: Tonnes) -> List<Oversized> {
  proved require loaded.units == job.kilograms(job.pours)
  claim shows_what_is_too_big(job, result)
  claim every big in result {
    job.pours.has(big.pour) and fit.never_fits(job, big.pour, loaded.units)
  }

  claim every pour in job.pours {
    if fit.never_fits(job, pour, loaded.units) { not result.is_empty() }
  }

  (kinds, counts) = search.group(job.pours)
  bands = fit.bands_of(job.ship)
  var oversized = List<Oversized>()
  for kind, pour in kinds {
    invariant oversized.map(big => big.pour)
      == kinds[..kind].filter(other => fit.never_fits(job, other, job.kilograms(job.pours)))

    if fit.is_too_big(job, bands, pour, loaded) {
      oversized.push(Oversized { pour, count: counts[kind] })
    }
  }

  oversized
}

fn total_load(job: Job, aboard: [Pour]) -> Load {
  claim job.adds_up_to(aboard, result)

  var load = job.start.load()
  for pour in aboard { load = load.plus(pour.load()) }

  load
}

fn steps_of(job: Job, order: [Pour]) -> List<Step> {
  claim result.map(step => step.pour) == order
  claim has_true_figures(job, result)
  claim if job.stays_safe(order) {
    every step in result { job.ship.limits.allow(step.condition) }
  }

  var steps = List<Step>(), load = job.start.load()
  for i, pour in order {
    invariant steps.map(step => step.pour) == order[..i], job.adds_up_to(order[..i], load)
    invariant every done, step in steps { job.floats_as(step.condition, order[..done + 1]) }

    load = load.plus(pour.load())
    steps.push(Step { pour, condition: condition_of(job.ship, load) })
  }

  steps
}

fn attempt_of(job: Job, order: [Pour]) -> Attempt {
  claim result.steps.map(step => step.pour) == order
  claim has_true_figures(job, result.steps)
  claim shows_what_is_left(job, order, result.next)

  var left = Map<Pour, Int>()
  for i, pour in job.pours {
    invariant every other: Pour { (left.get(other) else 0) == job.pours[..i].count_of(other) }

    left.increment(pour)
  }

  for i, pour in order {
    invariant every other: Pour {
      (left.get(other) else 0) == job.pours.count_of(other) - order[..i].count_of(other)
    }

    left[pour] -= 1
  }

  left.retain((_, count) => count > 0)

  reached = total_load(job, order)
  Attempt {
    steps: steps_of(job, order),
    next: left.map((pour, count) => Leftover {
      pour,
      count,
      condition: condition_of(job.ship, reached.plus(pour.load())),
    }),
  }
}

fn condition_of(ship: Ship, load: Load) -> Condition {
  ship.condition(load) else panic("the table covers every weight from starting to loaded")
}

// Each step shows the ship with its own pour and all the earlier ones aboard.
spec fn has_true_figures(job: Job, steps: [Step]) -> Bool {
  order = steps.map(step => step.pour)
  every i, step in steps { job.floats_as(step.condition, order[..i + 1]) }
}

// `next` has each different pour that `order` leaves over, once, with how many are left and the
// ship's figures if that pour came straight after `order`.
spec fn shows_what_is_left(job: Job, order: [Pour], next: [Leftover]) -> Bool {
  (every pour in job.pours {
    if order.count_of(pour) < job.pours.count_of(pour) { next.any(left => left.pour == pour) }
  })
    and next.all_distinct(left => left.pour)
    and every left in next {
      left.count > 0
        and left.count == job.pours.count_of(left.pour) - order.count_of(left.pour)
        and job.floats_as(left.condition, order + [left.pour])
    }
}

// `oversized` has each different pour that's too big, once, in the job's order and with its count.
spec fn shows_what_is_too_big(job: Job, oversized: [Oversized]) -> Bool {
  oversized.map(big => big.pour) == search.kinds_of(job.pours)
      .filter(pour => fit.never_fits(job, pour, job.kilograms(job.pours)))
    and every big in oversized { big.count == job.pours.count_of(big.pour) }
}
