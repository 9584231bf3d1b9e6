// Counts equal actions, which are interchangeable, as one kind.
import ./job { Action }

// How many there are of each different action, in the order that they first appear.
pub fn counts_of(actions: [Action]) -> Map<Action, Size> {
  claim every action: Action { (result.get(action) else 0) == actions.count_of(action) }
  claim result.keys() == kinds_of(actions)

  var counts = Map<Action, Size>()
  for i, action in actions {
    invariant every other: Action { (counts.get(other) else 0) == actions[..i].count_of(other) }
    invariant counts.keys() == kinds_of(actions[..i])

    counts.get_or_insert(action, 0) += 1
  }

  counts
}

// The same as two lists, so that a kind can be known by its position.
pub fn group(actions: [Action]) -> (List<Action>, List<Size>) {
  claim are_kinds_of(actions, result.0) and result.1.size == result.0.size
  claim result.0 == kinds_of(actions)
  claim every kind, action in result.0 { result.1[kind] == actions.count_of(action) }

  counts = counts_of(actions)
  (counts.keys(), counts.values())
}

// Each different action, once.
pub spec fn kinds_of(actions: [Action]) -> [Action] {
  claim are_kinds_of(actions, result), every kind in result { actions.has(kind) }
  claim result.size <= actions.size

  last = actions.last() else return []
  earlier = kinds_of(actions[..actions.size - 1])
  if earlier.has(last) { earlier } else { earlier + [last] }
}

// `kinds` has each different action once.
pub spec fn are_kinds_of(actions: [Action], kinds: [Action]) -> Bool {
  (every action in actions { kinds.has(action) }) and every i, action in kinds {
    every j in 0..i { kinds[j] != action }
  }
}
