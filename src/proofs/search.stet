// Why the search's answers are right.
part of search

// `kinds` has each different pour once.
spec fn are_kinds_of(pours: [Pour], kinds: [Pour]) -> Bool {
  (every pour in pours { kinds.has(pour) }) and every i, pour in kinds {
    every j in 0..i { kinds[j] != pour }
  }
}

// Making the pours in `aboard`, in any order, brings the job to this stage.
spec fn is_reached_by(job: Job, kinds: [Pour], stage: Stage, aboard: [Pour]) -> Bool {
  job.adds_up_to(aboard, stage.load)
    and stage.left.size == kinds.size
    and every kind, pour in kinds {
      stage.left[kind] == job.pours.count_of(pour) - aboard.count_of(pour)
    }
}

// `next` is `stage` after one pour of this kind.
spec fn follows(next: Stage, stage: Stage, kinds: [Pour], kind: Int) -> Bool {
  0 <= kind < kinds.size
    and kind < stage.left.size
    and next.left.size == stage.left.size
    and (every i, count in stage.left { next.left[i] == count - Int(i == kind) })
    and next.load.kilograms == stage.load.kilograms + kinds[kind].weight.units
    and next.load.forward_moment
      == stage.load.forward_moment + kinds[kind].weight.units * kinds[kind].forward.units
    and next.load.starboard_moment
      == stage.load.starboard_moment + kinds[kind].weight.units * kinds[kind].starboard.units
}

// A pour of this kind is left, and would keep the ship within her limits.
spec fn is_open(job: Job, kinds: [Pour], stage: Stage, kind: Int) -> Bool {
  0 <= kind < kinds.size
    and kind < stage.left.size
    and stage.left[kind] > 0
    and ship.is_safe(
      job.ship,
      stage.load.kilograms + kinds[kind].weight.units,
      stage.load.forward_moment + kinds[kind].weight.units * kinds[kind].forward.units,
      stage.load.starboard_moment + kinds[kind].weight.units * kinds[kind].starboard.units,
    )
}

spec fn has_safe_choices(job: Job, kinds: [Pour], fork: Fork) -> Bool {
  every kind in fork.choices { is_open(job, kinds, fork.stage, kind) }
}

proof fn one_more_pour(
  job: Job,
  kinds: [Pour],
  stage: Stage,
  kind: Int,
  next: Stage,
  aboard: [Pour],
) {
  require are_kinds_of(job.pours, kinds)
  require is_reached_by(job, kinds, stage, aboard), follows(next, stage, kinds, kind)
  claim is_reached_by(job, kinds, next, aboard + [kinds[kind]])
  claim if job.stays_safe(aboard) and is_open(job, kinds, stage, kind) {
    job.stays_safe(aboard + [kinds[kind]])
  }
}

proof fn nothing_is_left(job: Job, kinds: [Pour], stage: Stage, aboard: [Pour]) {
  require are_kinds_of(job.pours, kinds), aboard.all(pour => kinds.has(pour))
  require is_reached_by(job, kinds, stage, aboard), stage.is_finished()
  claim is_permutation(aboard, job.pours)
}
