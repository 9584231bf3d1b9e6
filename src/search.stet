// The first of the two searches. It looks depth first for an order of actions that keeps the ship
// within her limits and her cargo dry. The second is in swaps.stet.
//
// How the ship floats, and which holds are wet, depends on which actions are done, and not on the
// order that they came in. So this search remembers each set of actions that led nowhere, and never
// explores it again. It also treats equal actions as one kind, and only counts how many of each
// kind are left.
part proofs/search, proofs/tries

import ./job { Action, Job }
import ./kinds { are_kinds_of, group, kinds_of }
import ./ship { Condition, Limits, Load, Tilt }

// `furthest` is the longest run of actions that this search found to be within limits.
pub type Verdict =
  | found(order: List<Action>)
  | exhausted(furthest: List<Action>)
  | out_of_tries(furthest: List<Action>)

// A point part of the way through loading. `left` counts the actions of each kind that are to come.
type Stage { load: Load, left: List<Size> }

// A stage on this search's current path, with the kinds that might still lead on from it. The most
// promising is last.
type Fork { stage: Stage, choices: List<Size> }

// Looking at a stage costs one try for each kind of action, so `max_tries` limits both time and
// memory, however many actions there are.
pub fn depth_first(job: Job, max_tries: Size) -> Verdict {
  claim if result is :found(order) { job.is_solved_by(order) }
  claim if result is :exhausted(_) {
    every order: List<Action> { not job.is_solved_by(order) }
  }

  claim if result is :exhausted(run) | :out_of_tries(run) { job.can_begin_with(run) }
  claim if result is :out_of_tries(_) { max_tries < enough_tries(job.all_actions()) }

  (kinds, counts) = group(job.actions())
  if kinds.is_empty() { return :found([]) }
  if max_tries < kinds.size { return :out_of_tries([]) }

  first = Stage { load: job.start.load(), left: counts }
  spec root = first
  spec var opened: [Stage] = [first]
  var path: List<Fork> = [fork_at(job, kinds, first)]
  var order = List<Action>(), furthest = List<Action>()
  var in_common = 0  // Those two begin with this many of the same actions, which needn't be copied.
  var dead_ends = Set<Stage>(), tries_left = max_tries - kinds.size
  proof reached_is_stage(job, kinds, root, order)
  while not path.is_empty() {
    decreases (tries_left, path.size, path.last()?.choices.size else 0)
    invariant path.is_empty() or path.size == order.size + 1
    invariant job.stays_safe(order), job.stays_dry(order), order.all(action => kinds.has(action))
    invariant job.can_begin_with(order), job.can_begin_with(furthest)
    invariant furthest[..in_common] == order[..in_common]
    invariant every depth, fork in path { is_reached_by(job, kinds, fork.stage, order[..depth]) }
    invariant every fork in path { has_safe_choices(job, kinds, fork) }
    invariant every fork in path { keeps_routes(job, kinds, fork) }
    invariant every stage in dead_ends { not is_on_route(job, kinds, stage) }
    invariant if path.is_empty() { dead_ends.has(root) } else { path[0].stage == root }

    // Tries are only spent on opening stages, and no stage is opened twice.
    invariant tries_left == max_tries - kinds.size * opened.size, tries_left >= 0
    invariant opened.all_distinct(stage => stage)                    // So none is paid for twice.
    invariant every stage in opened { is_stage(job, kinds, stage) }  // So they can be counted.
    invariant every stage in opened {
      dead_ends.has(stage) or path.any(fork => fork.stage == stage)
    }

    edit fork = path[path.size - 1]
    kind = fork.choices.last() else {
      proof spent_fork_is_off_route(job, kinds, fork)
      dead_ends.add(fork.stage)
      if order.size > furthest.size {
        furthest.truncate(in_common)
        furthest.extend(order[in_common..])
        in_common = order.size
      }

      _ = path.pop()
      _ = order.pop()
      in_common = min(in_common, order.size)
      continue
    }

    // A choice stays on its fork while it's explored, and is dropped here if that led nowhere.
    next = fork.stage.after(kinds, kind)
    if dead_ends.has(next) {
      proof routes_follow(job, kinds, fork.stage, kind, next)
      _ = fork.choices.pop()
      continue
    }

    proof one_more_action(job, kinds, fork.stage, kind, next, order)
    prove every earlier in path { earlier.stage.left[kind] > next.left[kind] }
    prove not opened.has(next)  // It's neither a dead end nor on the path.
    order.push(kinds[kind])
    proof reached_is_stage(job, kinds, next, order)
    spec opened += [next]
    if next.is_finished() {
      proof nothing_is_left(job, kinds, next, order)
      return :found(order)
    }

    if tries_left < kinds.size {
      proof stages_are_few(job, kinds, opened)
      return :out_of_tries(if order.size > furthest.size { order } else { furthest })
    }

    tries_left -= kinds.size
    path.push(fork_at(job, kinds, next))
  }

  proof routes_begin_at_start(job, kinds, root)
  :exhausted(furthest)
}

// The holds that still have ballast, where `left` counts the actions of each kind that are to come.
pub fn wet_holds(kinds: [Action], left: [Size]) -> Set<Text> {
  require left.size == kinds.size
  claim every hold: Text { result.has(hold) == is_wet(kinds, left, hold) }

  var holds = Set<Text>()
  for kind, action in kinds {
    if left[kind] > 0 and action.drained_hold() is some(hold) { holds.add(hold) }
  }

  holds
}

fn Stage.is_finished(self) -> Bool { @left.all(count => count == 0) }

fn Stage.after(self, kinds: [Action], kind: Size) -> Stage {
  claim follows(result, self, kinds, kind)

  var left = copy @left
  left[kind] -= 1
  Stage { load: @load.plus(kinds[kind].load()), left }
}

fn fork_at(job: Job, kinds: [Action], take stage: Stage) -> Fork {
  proved require are_kinds_of(job.all_actions(), kinds)
  claim result.stage == old stage
  claim has_safe_choices(job, kinds, result)
  claim if not result.stage.is_finished() { keeps_routes(job, kinds, result) }

  now = job.ship.condition(stage.load)
    else panic("she starts within the table, and this search never leaves it")
  aim = aim_from(job, now)
  wet = wet_holds(kinds, stage.left)
  var safe = List<(Size, F64)>()
  for kind, action in kinds {
    invariant every choice in safe { is_open(job, kinds, stage, choice.0) }
    invariant every earlier in 0..kind {
      if route_takes(job, kinds, stage, earlier) { safe.any(choice => choice.0 == earlier) }
    }

    proof routes_take_open_kinds(job, kinds, stage, kind)

    if stage.left[kind] > 0
        and not action.pours_into(wet)
        and job.ship.safe_tilt(stage.load.plus(action.load())) is some(tilt) {
      safe.push((kind, cost_of(job.ship.limits, aim, now, tilt)))
    }
  }

  // Of two that tie, the one that was listed first is tried first.
  safe.sort_by(((kind, cost)) => (-cost, -kind))
  Fork { stage, choices: safe.map(((kind, _)) => kind) }
}

// Which action to try first.
type Aim = nearest_the_middle | widest_swing

// Usually it's the one that leaves her nearest the middle of her limits. But if she starts outside
// them, she has room for an action that may never fit again, so it's the one that swings her
// furthest. On a large job, this search would run out of tries before it backed out to its first
// choice.
//
// With ballast, it's always the one that swings her furthest. A peak tank needs most of her room,
// so it has to go while there are still gentle pours left to line her up for it.
fn aim_from(job: Job, now: Condition) -> Aim {
  if job.ballast.is_empty() and job.ship.limits.allow(now) {
    :nearest_the_middle
  } else {
    :widest_swing
  }
}

// The action with the lowest cost is tried first. That's all it decides, so floats are good enough.
fn cost_of(limits: Limits, aim: Aim, before: Condition, after: Tilt) -> F64 {
  match aim {
    :nearest_the_middle => {
      middle = (F64(limits.max_trim_by_stern) - F64(limits.max_trim_by_head)) / 2.0
      distance(limits, F64(after.trim) - middle, F64(after.list))
    }
    :widest_swing => -distance(limits, F64(after.trim - before.trim), F64(after.list - before.list))
  }
}

// Puts a difference in trim and one in list on a single scale, by the room that she has for each.
fn distance(limits: Limits, metres: F64, degrees: F64) -> F64 {
  trim = share(metres, (F64(limits.max_trim_by_stern) + F64(limits.max_trim_by_head)) / 2.0)
  list = share(degrees, F64(limits.max_list))
  trim * trim + list * list
}

fn share(used: F64, room: F64) -> F64 {
  if room == 0.0 { 0.0 } else { used / room }
}

pub spec fn is_wet(kinds: [Action], left: [Size], hold: Text) -> Bool {
  any kind, action in kinds { kind < left.size and left[kind] > 0 and action.drains(hold) }
}

// With this many tries, this search can try every kind of action after every selection of actions.
pub spec fn enough_tries(actions: [Action]) -> Int {
  kinds_of(actions).size * selections(actions, kinds_of(actions))
}

// How many ways there are to choose some actions of each kind, from none of them to all.
spec fn selections(actions: [Action], kinds: [Action]) -> Int {
  claim result >= 1

  last = kinds.last() else return 1
  selections(actions, kinds[..kinds.size - 1]) * (actions.count_of(last) + 1)
}
