// Checks a whole order, so that the search which proposed it needs no proof of its own.
import ./job { Action, Job }

pub fn works(job: Job, order: [Action]) -> Bool {
  claim if result { job.is_solved_by(order) }

  has_each_action_once(job, order) and keeps_limits(job, order) and keeps_cargo_dry(job, order)
}

fn has_each_action_once(job: Job, order: [Action]) -> Bool {
  claim if result { is_permutation(order, job.all_actions()) }

  counts_of(order) == counts_of(job.actions())
}

fn counts_of(actions: [Action]) -> Map<Action, Size> {
  claim every action: Action { (result.get(action) else 0) == actions.count_of(action) }

  var counts = Map<Action, Size>()
  for i, action in actions {
    invariant every other: Action { (counts.get(other) else 0) == actions[..i].count_of(other) }

    counts.get_or_insert(action, 0) += 1
  }

  counts
}

fn keeps_limits(job: Job, order: [Action]) -> Bool {
  claim if result { job.stays_safe(order) }

  var load = job.start.load()
  for i, action in order {
    invariant job.adds_up_to(order[..i], load)
    invariant every count in 1..=i { job.is_safe_with(order[..count]) }

    load = load.plus(action.load())
    if job.ship.safe_condition(load) is none { return false }
  }

  true
}

fn keeps_cargo_dry(job: Job, order: [Action]) -> Bool {
  proved require is_permutation(order, job.all_actions())
  claim if result { job.stays_dry(order) }

  if not drains_holds_first(order) { return false }
  prove every i in 0..order.size { not job.wets_cargo(order[..i], order[i]) } by {
    step_is_dry(job, order, i)
  }

  true
}

fn drains_holds_first(order: [Action]) -> Bool {
  claim if result { never_pumps_under_cargo(order, order.size) }

  var filled = Set<Text>()
  for i, action in order {
    invariant never_pumps_under_cargo(order, i)
    invariant every earlier in 0..i {
      if order[earlier] is :pour(pour) { filled.has(pour.hold) }
    }

    if action is :pump(water) and water.hold is some(hold) and filled.has(hold) { return false }
    if action is :pour(pour) { filled.add(pour.hold) }
  }

  true
}

// None of the first `count` steps drains a hold that an earlier one poured into.
spec fn never_pumps_under_cargo(order: [Action], count: Int) -> Bool {
  every later in 0..min(count, order.size) {
    every earlier in 0..later {
      if order[earlier] is :pour(pour) { not order[later].drains(pour.hold) }
    }
  }
}

// None of a hold's discharges comes after the pour, so they all came before it.
proof fn step_is_dry(job: Job, order: [Action], at: Int) {
  require is_permutation(order, job.all_actions()), 0 <= at < order.size
  require never_pumps_under_cargo(order, order.size)
  claim not job.wets_cargo(order[..at], order[at])

  if order[at] is :pour(pour) {
    prove every action in order[at..] { not action.drains(pour.hold) }
    prove order == order[..at] + order[at..]
    prove every action: Action {
      if action.drains(pour.hold) { order[..at].count_of(action) == order.count_of(action) }
    }
  }
}
