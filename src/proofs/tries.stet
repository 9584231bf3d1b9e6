// Why the depth-first search only gives up on a job that's too large for its tries.
//
// It pays once for each stage that it opens, and never opens a stage twice. Each stage has its own
// number below `selections`, so there can't be more stages than that.
part of search

// Some of the job's actions bring it to this stage.
spec fn is_stage(job: Job, kinds: [Action], stage: Stage) -> Bool {
  opaque
  any done: List<Action> {
    done.all(action => kinds.has(action)) and is_reached_by(job, kinds, stage, done)
  }
}

proof fn reached_is_stage(job: Job, kinds: [Action], stage: Stage, done: List<Action>) {
  require done.all(action => kinds.has(action)), is_reached_by(job, kinds, stage, done)
  claim is_stage(job, kinds, stage)
}

// `left` has a count for each kind, of no more actions than there are.
spec fn is_selection(actions: [Action], kinds: [Action], left: [Size]) -> Bool {
  left.size == kinds.size and every kind, action in kinds { left[kind] <= actions.count_of(action) }
}

// Reads `left` as the digits of a number, in which each kind has its own base.
spec fn number_of(actions: [Action], kinds: [Action], left: [Size]) -> Int {
  claim if is_selection(actions, kinds, left) { 0 <= result < selections(actions, kinds) }

  action = kinds.last() else return 0
  digit = left.last() else return 0
  number_of(actions, kinds[..kinds.size - 1], left[..left.size - 1])
      * (actions.count_of(action) + 1)
    + digit
}

proof fn numbers_differ(actions: [Action], kinds: [Action], a: [Size], b: [Size]) {
  require is_selection(actions, kinds, a), is_selection(actions, kinds, b)
  claim if number_of(actions, kinds, a) == number_of(actions, kinds, b) { a == b }

  if not kinds.is_empty() {
    last = kinds.size - 1
    numbers_differ(actions, kinds[..last], a[..last], b[..last])
  }
}

// The actions that are left settle the load, whatever order the others came in.
proof fn stages_differ(job: Job, kinds: [Action], a: Stage, b: Stage) {
  require is_stage(job, kinds, a), is_stage(job, kinds, b)
  claim if number_of(job.all_actions(), kinds, a.left)
      == number_of(job.all_actions(), kinds, b.left) {
    a == b
  }

  numbers_differ(job.all_actions(), kinds, a.left, b.left)
  prove every one: List<Action> {
    every other: List<Action> {
      if one.all(action => kinds.has(action))
          and other.all(action => kinds.has(action))
          and is_reached_by(job, kinds, a, one)
          and is_reached_by(job, kinds, b, other)
          and a.left == b.left {
        a.load == b.load
      }
    }
  } by {
    prove is_permutation(one, other)
  }
}

proof fn stages_are_few(job: Job, kinds: [Action], stages: [Stage]) {
  require stages.all_distinct(stage => stage), every stage in stages { is_stage(job, kinds, stage) }
  claim stages.size <= selections(job.all_actions(), kinds)

  prove every a in stages {
    every b in stages {
      if number_of(job.all_actions(), kinds, a.left)
          == number_of(job.all_actions(), kinds, b.left) {
        a == b
      }
    }
  } by {
    stages_differ(job, kinds, a, b)
  }

  pigeonhole_in_range(
    stages,
    stage => number_of(job.all_actions(), kinds, stage.left),
    0,
    selections(job.all_actions(), kinds),
  )
}

// Each action at most doubles the number of selections.
pub proof fn tries_for_few_actions(actions: [Action]) {
  claim if actions.size <= 19 { enough_tries(actions) <= 19 * 2.power(19) }

  selections_by_actions(actions, kinds_of(actions))
}

proof fn selections_by_actions(actions: [Action], kinds: [Action]) {
  require kinds.all_distinct(kind => kind)
  claim selections(actions, kinds) <= 2.power(actions.count(action => kinds.has(action)))

  if kinds.last() is some(last) {
    others = kinds[..kinds.size - 1]
    selections_by_actions(actions, others)
    prove actions.count(action => kinds.has(action))
      == actions.count(action => others.has(action)) + actions.count_of(last)
    doubling_covers(
      selections(actions, others),
      actions.count(action => others.has(action)),
      actions.count_of(last),
    )
  }
}

proof fn doubling_covers(ways: Int, before: Int, more: Int) {
  require before >= 0, more >= 0, 0 <= ways <= 2.power(before)
  claim ways * (more + 1) <= 2.power(before + more)

  if more > 0 { doubling_covers(ways, before, more - 1) }
}

pub proof fn tries_for_few_kinds(actions: [Action]) {
  claim if kinds_of(actions).size <= 7
      and every action in actions { actions.count_of(action) <= 7 } {
    enough_tries(actions) <= 7 * 8.power(7)
  }

  selections_by_kinds(actions, kinds_of(actions), 7)
}

proof fn selections_by_kinds(actions: [Action], kinds: [Action], most: Size) {
  claim if every kind in kinds { actions.count_of(kind) <= most } {
    selections(actions, kinds) <= (most + 1).power(kinds.size)
  }
}
