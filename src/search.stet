// A depth-first search for an order of pours that keeps the ship within her limits.
//
// How the ship floats depends on which pours are aboard, and not on the order that they came in. So
// the search remembers each set of pours that led nowhere, and never explores it again. It also
// treats equal pours as one kind, and only counts how many of each kind are left.
import ./job { Job, Pour }
import ./ship { Condition, Limits, Load }

// `furthest` is the longest run of pours that the search found to be within limits.
pub type Verdict =
  | found(order: List<Pour>)
  | exhausted(furthest: List<Pour>)
  | out_of_tries(furthest: List<Pour>)

// A point part of the way through loading. `left` counts the pours of each kind that are to come.
type Stage { load: Load, left: List<Size> }

// A stage on the search's current path, with the kinds that might still lead on from it. The most
// promising is last.
type Fork { stage: Stage, choices: List<Size> }

// Looking at a stage costs one try for each kind of pour, so `max_tries` limits both time and
// memory, however many pours there are.
pub fn find_order(job: Job, max_tries: Size) -> Verdict {
  if job.pours.is_empty() { return :found([]) }
  (kinds, counts) = group(job.pours)
  if max_tries < kinds.size { return :out_of_tries([]) }

  first = Stage { load: job.start.load(), left: counts }
  var path: List<Fork> = [fork_at(job, kinds, first)]
  var order = List<Pour>(), furthest = List<Pour>()
  var dead_ends = Set<Stage>(), tries_left = max_tries - kinds.size
  while not path.is_empty() {
    edit fork = path[path.size - 1]
    kind = fork.choices.last() else {
      dead_ends.add(fork.stage)
      if order.size > furthest.size { furthest = order }
      _ = path.pop()
      _ = order.pop()
      continue
    }

    // A choice stays on its fork while it's explored, and is dropped here if that led nowhere.
    next = fork.stage.after(kinds, kind)
    if dead_ends.has(next) {
      _ = fork.choices.pop()
      continue
    }

    order.push(kinds[kind])
    if order.size == job.pours.size { return :found(order) }
    if tries_left < kinds.size {
      return :out_of_tries(if order.size > furthest.size { order } else { furthest })
    }

    tries_left -= kinds.size
    path.push(fork_at(job, kinds, next))
  }

  :exhausted(furthest)
}

// Returns the different pours, and how many there are of each.
fn group(pours: [Pour]) -> (List<Pour>, List<Size>) {
  var counts = Map<Pour, Size>()
  for pour in pours { counts.get_or_insert(pour, 0) += 1 }
  (counts.keys(), counts.values())
}

fn Stage.after(self, kinds: [Pour], kind: Size) -> Stage {
  var left = copy @left
  left[kind] -= 1
  Stage { load: @load.plus(kinds[kind].load()), left }
}

fn fork_at(job: Job, kinds: [Pour], take stage: Stage) -> Fork {
  var safe = List<(Size, F64)>()
  for kind, pour in kinds {
    if stage.left[kind] > 0
        and job.ship.safe_condition(stage.load.plus(pour.load())) is some(condition) {
      safe.push((kind, strain(job.ship.limits, condition)))
    }
  }

  // Of two that tie, the one that was listed first is tried first.
  safe.sort_by(((kind, cost)) => (-cost, -kind))
  Fork { stage, choices: safe.map(((kind, _)) => kind) }
}

// How far the ship is from the middle of her limits. It only decides what's tried first, so floats
// are good enough.
fn strain(limits: Limits, condition: Condition) -> F64 {
  by_stern = F64(limits.max_trim_by_stern)
  by_head = F64(limits.max_trim_by_head)
  trim = share(F64(condition.trim) - (by_stern - by_head) / 2.0, (by_stern + by_head) / 2.0)
  list = share(F64(condition.list), F64(limits.max_list))
  trim * trim + list * list
}

fn share(used: F64, room: F64) -> F64 {
  if room == 0.0 { 0.0 } else { used / room }
}
