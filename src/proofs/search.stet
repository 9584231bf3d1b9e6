// Why the depth-first search's answers are right.
part of search

// Doing the actions in `done`, in any order, brings the job to this stage.
spec fn is_reached_by(job: Job, kinds: [Action], stage: Stage, done: [Action]) -> Bool {
  job.adds_up_to(done, stage.load)
    and stage.left.size == kinds.size
    and every kind, action in kinds {
      stage.left[kind] == job.all_actions().count_of(action) - done.count_of(action)
    }
}

// `next` is `stage` after one action of this kind.
spec fn follows(next: Stage, stage: Stage, kinds: [Action], kind: Int) -> Bool {
  0 <= kind < kinds.size
    and kind < stage.left.size
    and next.left.size == stage.left.size
    and (every i, count in stage.left { next.left[i] == count - Int(i == kind) })
    and next.load.kilograms == stage.load.kilograms + kinds[kind].kilograms()
    and next.load.forward_moment == stage.load.forward_moment + kinds[kind].forward_moment()
    and next.load.starboard_moment == stage.load.starboard_moment + kinds[kind].starboard_moment()
}

spec fn has_to_wait(kinds: [Action], stage: Stage, action: Action) -> Bool {
  opaque
  action is :pour(pour) and is_wet(kinds, stage.left, pour.hold)
}

// What's left at a stage is enough to tell which pours would get wet.
proof fn waits_while_wet(job: Job, kinds: [Action], stage: Stage, done: [Action], next: Action) {
  require are_kinds_of(job.all_actions(), kinds), is_reached_by(job, kinds, stage, done)
  claim has_to_wait(kinds, stage, next) == job.wets_cargo(done, next)
}

// An action of this kind is left, and would keep the ship within her limits and her cargo dry.
spec fn is_open(job: Job, kinds: [Action], stage: Stage, kind: Int) -> Bool {
  0 <= kind < kinds.size
    and kind < stage.left.size
    and stage.left[kind] > 0
    and not has_to_wait(kinds, stage, kinds[kind])
    and ship.is_safe(
      job.ship,
      stage.load.kilograms + kinds[kind].kilograms(),
      stage.load.forward_moment + kinds[kind].forward_moment(),
      stage.load.starboard_moment + kinds[kind].starboard_moment(),
    )
}

spec fn has_safe_choices(job: Job, kinds: [Action], fork: Fork) -> Bool {
  every kind in fork.choices { is_open(job, kinds, fork.stage, kind) }
}

proof fn one_more_action(
  job: Job,
  kinds: [Action],
  stage: Stage,
  kind: Int,
  next: Stage,
  done: [Action],
) {
  require are_kinds_of(job.all_actions(), kinds)
  require is_reached_by(job, kinds, stage, done), follows(next, stage, kinds, kind)
  claim is_reached_by(job, kinds, next, done + [kinds[kind]])
  claim if job.stays_safe(done) and is_open(job, kinds, stage, kind) {
    job.stays_safe(done + [kinds[kind]])
  }

  claim if job.stays_dry(done) and is_open(job, kinds, stage, kind) {
    job.stays_dry(done + [kinds[kind]])
  }

  // An open pour needn't wait, so its hold is dry.
  waits_while_wet(job, kinds, stage, done, kinds[kind])
}

proof fn nothing_is_left(job: Job, kinds: [Action], stage: Stage, done: [Action]) {
  require are_kinds_of(job.all_actions(), kinds), done.all(action => kinds.has(action))
  require is_reached_by(job, kinds, stage, done), stage.is_finished()
  claim is_permutation(done, job.all_actions())
}

// Some order that works passes through this stage.
spec fn is_on_route(job: Job, kinds: [Action], stage: Stage) -> Bool {
  opaque
  any order: List<Action> {
    job.is_solved_by(order)
      and any count in 0..=order.size { is_reached_by(job, kinds, stage, order[..count]) }
  }
}

// Some order that works passes through this stage, and goes on with an action of this kind.
spec fn route_takes(job: Job, kinds: [Action], stage: Stage, kind: Int) -> Bool {
  opaque
  0 <= kind < kinds.size and any order: List<Action> {
    job.is_solved_by(order) and any count in 0..order.size {
      is_reached_by(job, kinds, stage, order[..count]) and order[count] == kinds[kind]
    }
  }
}

// The fork hasn't dropped a choice that an order which works would take.
spec fn keeps_routes(job: Job, kinds: [Action], fork: Fork) -> Bool {
  (any count in fork.stage.left { count > 0 }) and every kind in 0..kinds.size {
    if route_takes(job, kinds, fork.stage, kind) { fork.choices.has(kind) }
  }
}

proof fn routes_begin_at_start(job: Job, kinds: [Action], stage: Stage) {
  require is_reached_by(job, kinds, stage, []), not is_on_route(job, kinds, stage)
  claim every order: List<Action> { not job.is_solved_by(order) }

  prove every order: List<Action> { is_reached_by(job, kinds, stage, order[..0]) }
}

// A fork with no choices left is a dead end, since a route through it would have to take one.
proof fn spent_fork_is_off_route(job: Job, kinds: [Action], fork: Fork) {
  require are_kinds_of(job.all_actions(), kinds),
    keeps_routes(job, kinds, fork),
    fork.choices.is_empty()
  claim not is_on_route(job, kinds, fork.stage)

  prove every order: List<Action> {
    if job.is_solved_by(order) {
      every count in 0..=order.size { not is_reached_by(job, kinds, fork.stage, order[..count]) }
    }
  } by {
    prove every count in 0..=order.size {
      not is_reached_by(job, kinds, fork.stage, order[..count])
    } by {
      route_goes_on(job, kinds, fork.stage, order, count)
    }
  }
}

proof fn route_goes_on(job: Job, kinds: [Action], stage: Stage, order: List<Action>, count: Int) {
  require are_kinds_of(job.all_actions(), kinds), job.is_solved_by(order), 0 <= count <= order.size
  require any left in stage.left { left > 0 }
  claim if is_reached_by(job, kinds, stage, order[..count]) {
    any kind in 0..kinds.size { route_takes(job, kinds, stage, kind) }
  }

  if is_reached_by(job, kinds, stage, order[..count]) {
    prove every action in kinds { order.count_of(action) == job.all_actions().count_of(action) }
    prove count < order.size
    prove kinds.has(order[count])
    if kinds.find(order[count]) is some(kind) { prove route_takes(job, kinds, stage, kind) }
  }
}

// A route only takes an action that's left, safe and dry.
proof fn routes_take_open_kinds(job: Job, kinds: [Action], stage: Stage, kind: Int) {
  require are_kinds_of(job.all_actions(), kinds)
  claim if route_takes(job, kinds, stage, kind) { is_open(job, kinds, stage, kind) }

  prove every order: List<Action> {
    every count in 0..order.size {
      if 0 <= kind < kinds.size
          and job.is_solved_by(order)
          and is_reached_by(job, kinds, stage, order[..count])
          and order[count] == kinds[kind] {
        is_open(job, kinds, stage, kind)
      }
    }
  } by {
    next_action_is_open(job, kinds, stage, kind, order, count)
  }
}

proof fn next_action_is_open(
  job: Job,
  kinds: [Action],
  stage: Stage,
  kind: Int,
  order: [Action],
  count: Int,
) {
  require 0 <= kind < kinds.size, 0 <= count < order.size, order[count] == kinds[kind]
  require job.is_solved_by(order), is_reached_by(job, kinds, stage, order[..count])
  require are_kinds_of(job.all_actions(), kinds)
  claim is_open(job, kinds, stage, kind)

  waits_while_wet(job, kinds, stage, order[..count], kinds[kind])
  prove order[..count + 1] == order[..count] + [kinds[kind]]
}

// A route that takes an action passes through the stage after it.
proof fn routes_follow(job: Job, kinds: [Action], stage: Stage, kind: Int, next: Stage) {
  require are_kinds_of(job.all_actions(), kinds), follows(next, stage, kinds, kind)
  claim if route_takes(job, kinds, stage, kind) { is_on_route(job, kinds, next) }

  prove every order: List<Action> {
    every count in 0..order.size {
      if is_reached_by(job, kinds, stage, order[..count]) and order[count] == kinds[kind] {
        is_reached_by(job, kinds, next, order[..count + 1])
      }
    }
  }
}
