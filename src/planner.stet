// The library's way in: `plan` takes a loading job, and orders its pours or says why it didn't.
import ./hydrostatics
import ./job { Job, Pour }
import ./search
import ./ship { Condition, Load, Ship }
import ./units { Tonnes }

// A pour, and how the ship floats after it.
pub data Step { pour: Pour, condition: Condition }

// The furthest that a search got. `next` has each different pour that was left, and how the ship
// would float if it came next.
pub data Attempt { steps: List<Step>, next: List<Step> }

pub type Outcome =
  | planned(steps: List<Step>)
  | ends_outside_limits(Condition)  // No order works, since they all end in this condition.
  | no_order_works(Attempt)         // The search ruled out every order.
  | gave_up(Attempt)                // The search ran out of tries, and an order may still exist.

pub type Occasion = starting | loaded

pub data BeyondTable { occasion: Occasion, weight: Tonnes, lowest: Tonnes, highest: Tonnes }

BeyondTable is Shown {
  fn text(self) -> Text {
    "the {@occasion} weight of {@weight} t is beyond the hydrostatic table, which runs from {@lowest} t to {@highest} t"
  }
}

// This takes a few seconds to use up.
pub const default_max_tries = 20_000_000

pub fn plan(job: Job, max_tries: Size = default_max_tries) -> Outcome {
  // Every weight on the way lies between these two. Checking them first also bounds the moments.
  check_weight(job.ship, :starting, job.start.weight)
  check_weight(job.ship, :loaded, job.start.weight + job.pours.sum(pour => pour.weight))

  start = job.start.load()
  loaded = total_load(start, job.pours)
  if not job.pours.is_empty() and job.ship.safe_condition(loaded) is none {
    return :ends_outside_limits(condition_of(job.ship, loaded))
  }

  match search.find_order(job, max_tries) {
    :found(order) => :planned(steps_of(job.ship, start, order))
    :exhausted(furthest) => :no_order_works(attempt_of(job, furthest))
    :out_of_tries(furthest) => :gave_up(attempt_of(job, furthest))
  }
}

fn check_weight(ship: Ship, occasion: Occasion, weight: Tonnes) {
  rows = ship.hydrostatics
  if not hydrostatics.covers(rows, weight) {
    fail BeyondTable {
      occasion,
      weight,
      lowest: rows[0].weight,
      highest: rows[rows.size - 1].weight,
    }
  }
}

fn total_load(start: Load, pours: [Pour]) -> Load {
  var load = start
  for pour in pours { load = load.plus(pour.load()) }
  load
}

fn steps_of(ship: Ship, start: Load, order: [Pour]) -> List<Step> {
  var steps = List<Step>(), load = start
  for pour in order {
    load = load.plus(pour.load())
    steps.push(Step { pour, condition: condition_of(ship, load) })
  }

  steps
}

fn attempt_of(job: Job, order: [Pour]) -> Attempt {
  var left = Map<Pour, Int>()
  for pour in job.pours { left.increment(pour) }
  for pour in order { left[pour] -= 1 }
  left.retain((_, count) => count > 0)

  start = job.start.load()
  reached = total_load(start, order)
  Attempt {
    steps: steps_of(job.ship, start, order),
    next: left.map((pour, _) => Step {
      pour,
      condition: condition_of(job.ship, reached.plus(pour.load())),
    }),
  }
}

fn condition_of(ship: Ship, load: Load) -> Condition {
  ship.condition(load) else panic("the table covers every weight from starting to loaded")
}
