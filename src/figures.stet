// Works out the figures that an outcome shows, for an order that's already been chosen.
import ./job { Action, Job }
import ./outcome { Step }
import ./ship { Condition, Load, Ship }

pub fn total_load(job: Job, done: [Action]) -> Load {
  claim job.adds_up_to(done, result)

  var load = job.start.load()
  for action in done { load = load.plus(action.load()) }

  load
}

pub fn steps_of(job: Job, order: [Action]) -> List<Step> {
  claim result.map(step => step.action) == order
  claim has_true_figures(job, result)
  claim if job.stays_safe(order) {
    every step in result { job.ship.limits.allow(step.condition) }
  }

  var steps = List<Step>(), load = job.start.load()
  for i, action in order {
    invariant steps.map(step => step.action) == order[..i], job.adds_up_to(order[..i], load)
    invariant every done, step in steps { job.floats_as(step.condition, order[..done + 1]) }

    load = load.plus(action.load())
    steps.push(Step { action, condition: condition_of(job.ship, load) })
  }

  steps
}

pub fn condition_of(ship: Ship, load: Load) -> Condition {
  ship.condition(load)
    else panic("the table covers her loaded weight, and each step that either search returns")
}

// Each step shows the ship with its own action and all the earlier ones done.
pub spec fn has_true_figures(job: Job, steps: [Step]) -> Bool {
  order = steps.map(step => step.action)
  every i, step in steps { job.floats_as(step.condition, order[..i + 1]) }
}
