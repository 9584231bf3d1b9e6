// Explains an unfinished order: the steps that it made, and what each one that's left would do.
import ./figures { has_true_figures, steps_of, total_load }
import ./hydrostatics
import ./job { Action, Job }
import ./kinds { counts_of }
import ./outcome { Attempt, Leftover, Prospect }
import ./search
import ./ship { Load, Ship }
import ./units { Tonnes }

pub fn attempt_of(job: Job, order: [Action]) -> Attempt {
  claim result.steps.map(step => step.action) == order
  claim has_true_figures(job, result.steps)
  claim shows_what_is_left(job, order, result.next)

  left = left_after(job, order)
  reached = total_load(job, order)
  wet = search.wet_holds(left.keys(), left.values())
  prove every action: Action { action.pours_into(wet) == job.wets_cargo(order, action) }
  Attempt {
    steps: steps_of(job, order),
    next: left.map((action, count) => Leftover {
      action,
      count,
      prospect: prospect_of(job.ship, reached, wet, action),
    }),
  }
}

// How many of each different action `order` leaves over, in the job's order.
fn left_after(job: Job, order: [Action]) -> Map<Action, Size> {
  claim every action: Action {
    (result.get(action) else 0) == job.all_actions().count_of(action) - order.count_of(action)
  }

  claim every _, count in result { count > 0 }

  var left = counts_of(job.actions())
  for i, action in order {
    invariant every other: Action {
      (left.get(other) else 0) == job.all_actions().count_of(other) - order[..i].count_of(other)
    }

    left[action] -= 1
  }

  left.retain((_, count) => count > 0)

  left
}

fn prospect_of(ship: Ship, reached: Load, wet: Set<Text>, next: Action) -> Prospect {
  if next.pours_into(wet) { return :hold_has_ballast }
  load = reached.plus(next.load())
  condition = ship.condition(load) else return :beyond_table(Tonnes.units(load.kilograms))
  :floats(condition)
}

// `next` has each different action that `order` leaves over, once, with how many are left and
// what would happen if that action came straight after `order`.
pub spec fn shows_what_is_left(job: Job, order: [Action], next: [Leftover]) -> Bool {
  (every action in job.all_actions() {
    if order.count_of(action) < job.all_actions().count_of(action) {
      next.any(left => left.action == action)
    }
  })
    and next.all_distinct(left => left.action)
    and every left in next {
      left.count > 0
        and left.count == job.all_actions().count_of(left.action) - order.count_of(left.action)
        and is_prospect(job, order, left.action, left.prospect)
    }
}

spec fn is_prospect(job: Job, order: [Action], next: Action, prospect: Prospect) -> Bool {
  (prospect is :hold_has_ballast) == job.wets_cargo(order, next) and match prospect {
    :hold_has_ballast => true
    :beyond_table(weight) => weight.units == job.kilograms(order + [next])
      and not hydrostatics.covers(job.ship.hydrostatics, weight)
    :floats(condition) => job.floats_as(condition, order + [next])
  }
}
