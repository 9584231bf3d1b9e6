// Why the search only gives up on a job that's too large for its tries.
//
// It pays once for each stage that it opens, and never opens a stage twice. Each stage has its own
// number below `selections`, so there can't be more stages than that.
part of search

// Some of the job's pours bring it to this stage.
spec fn is_stage(job: Job, kinds: [Pour], stage: Stage) -> Bool {
  opaque
  any aboard: List<Pour> {
    aboard.all(pour => kinds.has(pour)) and is_reached_by(job, kinds, stage, aboard)
  }
}

proof fn reached_is_stage(job: Job, kinds: [Pour], stage: Stage, aboard: List<Pour>) {
  require aboard.all(pour => kinds.has(pour)), is_reached_by(job, kinds, stage, aboard)
  claim is_stage(job, kinds, stage)
}

// `left` has a count for each kind, of no more pours than there are.
spec fn is_selection(pours: [Pour], kinds: [Pour], left: [Size]) -> Bool {
  left.size == kinds.size and every kind, pour in kinds { left[kind] <= pours.count_of(pour) }
}

// Reads `left` as the digits of a number, in which each kind has its own base.
spec fn number_of(pours: [Pour], kinds: [Pour], left: [Size]) -> Int {
  claim if is_selection(pours, kinds, left) { 0 <= result < selections(pours, kinds) }

  pour = kinds.last() else return 0
  digit = left.last() else return 0
  number_of(pours, kinds[..kinds.size - 1], left[..left.size - 1]) * (pours.count_of(pour) + 1)
    + digit
}

proof fn numbers_differ(pours: [Pour], kinds: [Pour], a: [Size], b: [Size]) {
  require is_selection(pours, kinds, a), is_selection(pours, kinds, b)
  claim if number_of(pours, kinds, a) == number_of(pours, kinds, b) { a == b }

  if not kinds.is_empty() {
    last = kinds.size - 1
    numbers_differ(pours, kinds[..last], a[..last], b[..last])
  }
}

// The pours that are left settle the load, whatever order the others came in.
proof fn stages_differ(job: Job, kinds: [Pour], a: Stage, b: Stage) {
  require is_stage(job, kinds, a), is_stage(job, kinds, b)
  claim if number_of(job.pours, kinds, a.left) == number_of(job.pours, kinds, b.left) { a == b }

  numbers_differ(job.pours, kinds, a.left, b.left)
  prove every one: List<Pour> {
    every other: List<Pour> {
      if one.all(pour => kinds.has(pour))
          and other.all(pour => kinds.has(pour))
          and is_reached_by(job, kinds, a, one)
          and is_reached_by(job, kinds, b, other)
          and a.left == b.left {
        a.load == b.load
      }
    }
  } by {
    prove is_permutation(one, other)
  }
}

proof fn stages_are_few(job: Job, kinds: [Pour], stages: [Stage]) {
  require stages.all_distinct(stage => stage), every stage in stages { is_stage(job, kinds, stage) }
  claim stages.size <= selections(job.pours, kinds)

  prove every a in stages {
    every b in stages {
      if number_of(job.pours, kinds, a.left) == number_of(job.pours, kinds, b.left) { a == b }
    }
  } by {
    stages_differ(job, kinds, a, b)
  }

  pigeonhole_in_range(
    stages,
    stage => number_of(job.pours, kinds, stage.left),
    0,
    selections(job.pours, kinds),
  )
}

// Each pour at most doubles the number of selections.
pub proof fn tries_for_few_pours(pours: [Pour]) {
  claim if pours.size <= 19 { enough_tries(pours) <= 19 * 2.power(19) }

  selections_by_pours(pours, kinds_of(pours))
}

proof fn selections_by_pours(pours: [Pour], kinds: [Pour]) {
  require kinds.all_distinct(kind => kind)
  claim selections(pours, kinds) <= 2.power(pours.count(pour => kinds.has(pour)))

  if kinds.last() is some(last) {
    others = kinds[..kinds.size - 1]
    selections_by_pours(pours, others)
    prove pours.count(pour => kinds.has(pour))
      == pours.count(pour => others.has(pour)) + pours.count_of(last)
    doubling_covers(
      selections(pours, others),
      pours.count(pour => others.has(pour)),
      pours.count_of(last),
    )
  }
}

proof fn doubling_covers(ways: Int, before: Int, more: Int) {
  require before >= 0, more >= 0, 0 <= ways <= 2.power(before)
  claim ways * (more + 1) <= 2.power(before + more)

  if more > 0 { doubling_covers(ways, before, more - 1) }
}

pub proof fn tries_for_few_kinds(pours: [Pour]) {
  claim if kinds_of(pours).size <= 7 and every pour in pours { pours.count_of(pour) <= 7 } {
    enough_tries(pours) <= 7 * 8.power(7)
  }

  selections_by_kinds(pours, kinds_of(pours), 7)
}

proof fn selections_by_kinds(pours: [Pour], kinds: [Pour], most: Size) {
  claim if every kind in kinds { pours.count_of(kind) <= most } {
    selections(pours, kinds) <= (most + 1).power(kinds.size)
  }
}
