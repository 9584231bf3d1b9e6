// A loading job: the ship, her starting condition and the pours.
import json { Json }
import ./hydrostatics
import ./ship { Condition, Load, Ship }
import ./units { Position, Weight }

pub data Job { ship: Ship, start: Start, pours: List<Pour> }

Job is Json

// The ship's total weight before the first pour, and her centre of gravity.
pub data Start { weight: Weight, forward: Position, starboard: Position = 0 }

pub data Pour {
  hold: Text,  // Only a label, for the person who reads the plan.
  weight: Weight,
  forward: Position,
  starboard: Position = 0,
}

pub fn Start.load(self) -> Load { Load.at(@weight, @forward, @starboard) }

pub fn Pour.load(self) -> Load { Load.at(@weight, @forward, @starboard) }

// How the ship floats before the first pour. Returns none if that's beyond the table.
pub fn Job.starting_condition(self) -> Condition? {
  claim (result is none) == not hydrostatics.covers(@ship.hydrostatics, @start.weight)
  claim if result is some(condition) { @floats_as(condition, []) }

  @ship.condition(@start.load())
}

// What it means for an order to work: it has each of the job's pours exactly once, and the ship is
// within every limit after each of them.
pub spec fn Job.is_solved_by(self, order: [Pour]) -> Bool {
  is_permutation(order, @pours) and @stays_safe(order)
}

// What it means for an order to work as far as it goes: it has no pour more often than the job
// does, and the ship is within every limit after each.
pub spec fn Job.can_begin_with(self, order: [Pour]) -> Bool {
  (every pour in order { order.count_of(pour) <= @pours.count_of(pour) }) and @stays_safe(order)
}

pub spec fn Job.stays_safe(self, order: [Pour]) -> Bool {
  every count in 1..=order.size { @is_safe_with(order[..count]) }
}

pub spec fn Job.is_safe_with(self, aboard: [Pour]) -> Bool {
  ship.is_safe(@ship, @kilograms(aboard), @forward_moment(aboard), @starboard_moment(aboard))
}

// Says that `condition` has the ship's figures with these pours aboard.
pub spec fn Job.floats_as(self, condition: Condition, aboard: [Pour]) -> Bool {
  ship.floats_as(
    @ship,
    condition,
    @kilograms(aboard),
    @forward_moment(aboard),
    @starboard_moment(aboard),
  )
}

// Says that `load` is the ship as she started, with these pours aboard.
pub spec fn Job.adds_up_to(self, aboard: [Pour], load: Load) -> Bool {
  load.kilograms == @kilograms(aboard)
    and load.forward_moment == @forward_moment(aboard)
    and load.starboard_moment == @starboard_moment(aboard)
}

pub spec fn Job.kilograms(self, aboard: [Pour]) -> Int {
  @start.weight.units + aboard.sum(pour => pour.weight.units)
}

pub spec fn Job.forward_moment(self, aboard: [Pour]) -> Int {
  @start.weight.units * @start.forward.units
    + aboard.sum(pour => pour.weight.units * pour.forward.units)
}

pub spec fn Job.starboard_moment(self, aboard: [Pour]) -> Int {
  @start.weight.units * @start.starboard.units
    + aboard.sum(pour => pour.weight.units * pour.starboard.units)
}

// Whatever the order, the ship ends up floating the same way.
pub proof fn Job.every_order_ends_alike(self, order: [Pour]) {
  claim if @is_solved_by(order) and not @pours.is_empty() { @is_safe_with(@pours) }

  permutation_size(order, @pours)
  prove order[..order.size] == order
}
