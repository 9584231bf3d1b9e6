// A second search, for when the depth-first one runs out of tries.
//
// That one spends its tries on the last few steps, so it can't mend an early choice, such as using
// up the pours that a wing tank or a tight berth needs later. This one takes a whole order, however
// far it breaks the limits, and swaps steps anywhere in it until it breaks none. The method is
// simulated annealing. It can find an order, but never show that there's none.
import random
import ./check
import ./job { Action, Job }
import ./ship { Breach, Condition, Limits, Load, Ship }
import ./units { Degrees, Metres }

// These were chosen by trial, on seven-hold ships. They only decide how soon an order is found.
const max_gap = 8               // The most places that a swap moves a step.
const metres_per_degree = 0.15  // What too much list counts for, beside draft and trim.
const beyond_table = 100.0      // What leaving the table counts for, in metres.
const max_setback = 0.25        // The most metres of excess that a swap may add.
const round_tries_per_step = 3_000

// Her load after a step, and how far that is outside her limits.
data Point { load: Load, excess: F64 }

// An order that wets no cargo, with a point for each step. `faults` counts those with an excess.
type Sketch { order: List<Action>, points: List<Point>, faults: Int }

// Working out how she floats after one step costs one try.
pub fn anneal(job: Job, max_tries: Size) -> List<Action>? {
  claim terminates
  claim if result is some(order) { job.is_solved_by(order) }

  proposed = try propose(job, max_tries)
  if not check.works(job, proposed) { panic("an order with no faults works") }
  proposed
}

fn propose(job: Job, max_tries: Size) -> List<Action>? {
  size = job.pours.size + job.ballast.size
  if size < 2 or max_tries < size { return none }

  // The seed is fixed, so that the same job always gives the same answer.
  var rng = random.new(1), sketch = Sketch.new(job), tries = size
  while sketch.faults > 0 {
    decreases max_tries - tries

    gap = 1 + draw(edit rng, min(max_gap, size - 1))
    if gap > max_tries - tries { return none }
    tries += gap

    first = draw(edit rng, size - gap)
    sketch.try_swap(job.ship, first, first + gap, rng.float() * setback_after(tries, size))
  }

  sketch.order
}

// A number below `count`. A slight bias doesn't matter here, so it never has to draw again.
fn draw(edit rng: random.Rng, count: Int) -> Size { Int(rng.next() % u64(count)) }

// How much worse a swap may make the order. It falls to nothing over each round, so that the order
// settles, and then rises again, to shake loose one that settled with faults.
fn setback_after(tries: Int, size: Int) -> F64 {
  round = round_tries_per_step * size
  max_setback * F64(round - tries % round) / F64(round)
}

// It begins with the holds pumped out, and then the rest in the job's order.
fn Sketch.new(job: Job) -> Sketch {
  actions = job.actions()
  order = actions.filter(action => action.drained_hold() is not none)
    + actions.filter(action => action.drained_hold() is none)

  var points = List<Point>(), load = job.start.load()
  for action in order {
    load = load.plus(action.load())
    points.push(Point { load, excess: excess_of(job.ship, load) })
  }

  faults = points.count(point => point.excess > 0.0)
  Sketch { order, points, faults }
}

fn must_precede(earlier: Action, later: Action) -> Bool {
  earlier.drained_hold() is some(hold) and later is :pour(pour) and hold == pour.hold
}

// Swaps two steps, unless that would wet the cargo or add more than `setback` to the excess.
fn Sketch.try_swap(edit self, ship: Ship, first: Size, last: Size, setback: F64) {
  for at in first..=last {
    if must_precede(@order[first], @order[at]) or must_precede(@order[at], @order[last]) { return }
  }

  // From the later step on, she has the same load either way.
  shift = @order[last].load().plus(@order[first].load().negated())
  var excesses = [0.0; max_gap], added = 0.0
  for i, point in @points[first..last] {
    excesses[i] = excess_of(ship, point.load.plus(shift))
    added += excesses[i] - point.excess
  }

  if added > setback { return }
  @order.swap(first, last)
  for at in first..last {
    excess = excesses[at - first]
    @faults += Int(excess > 0.0) - Int(@points[at].excess > 0.0)
    @points[at] = Point { load: @points[at].load.plus(shift), excess }
  }
}

// How far she is past her limits, all told, in metres.
fn excess_of(ship: Ship, load: Load) -> F64 {
  now = ship.condition(load) else return beyond_table
  (metres, degrees) = total_excess(ship.limits, now)
  F64(metres) + metres_per_degree * F64(degrees)
}

// Adds up how far she is past each limit. Of her two ends, only the deeper one counts.
fn total_excess(limits: Limits, now: Condition) -> (Metres, Degrees) {
  claim result.0 >= 0 and result.1 >= 0
  claim (result.0 == 0 and result.1 == 0) == limits.allow(now)

  var deeper_end = 0, millimetres = 0, millidegrees = 0
  for breach in Breach.all {
    invariant deeper_end >= 0, millimetres >= 0, millidegrees >= 0

    excess = Int(limits.excess(breach, now))
    match breach {
      :bow_draft | :stern_draft => deeper_end = max(deeper_end, excess)
      :draft | :shallow_stern | :trim_by_head | :trim_by_stern => millimetres += excess
      :list_to_port | :list_to_starboard => millidegrees += excess
    }
  }

  (Metres.units(millimetres + deeper_end), Degrees.units(millidegrees))
}
