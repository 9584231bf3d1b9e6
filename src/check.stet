// Checks a whole order, so that the swaps, which propose it, need no proof of their own.
import ./job { Action, Job }
import ./kinds { counts_of }

pub fn works(job: Job, order: [Action]) -> Bool {
  claim if result { job.is_solved_by(order) }

  has_each_action_once(job, order)
    and is_safe_after_each_step(job, order)
    and keeps_cargo_dry(job, order)
}

fn has_each_action_once(job: Job, order: [Action]) -> Bool {
  claim if result { is_permutation(order, job.all_actions()) }

  counts_of(order) == counts_of(job.actions())
}

fn is_safe_after_each_step(job: Job, order: [Action]) -> Bool {
  claim if result { job.stays_safe(order) }

  var load = job.start.load()
  for i, action in order {
    invariant job.adds_up_to(order[..i], load)
    invariant every count in 1..=i { job.is_safe_with(order[..count]) }

    load = load.plus(action.load())
    if job.ship.safe_condition(load) is none { return false }
  }

  true
}

// The order has every discharge, so a hold is dry for a pour if none of its discharges comes later.
fn keeps_cargo_dry(job: Job, order: [Action]) -> Bool {
  proved require is_permutation(order, job.all_actions())
  claim if result { job.stays_dry(order) }

  var filled = Set<Text>()
  for i, action in order {
    invariant every earlier in order[..i] {
      if earlier is :pour(pour) { filled.has(pour.hold) }
    }

    invariant every later in 0..i {
      every earlier in 0..later {
        if order[earlier] is :pour(pour) { not order[later].drains(pour.hold) }
      }
    }

    if action.drained_hold() is some(hold) and filled.has(hold) { return false }
    if action is :pour(pour) { filled.add(pour.hold) }
  }

  true
}
