// A loading job: the ship, her starting condition and the pours.
import json { Json }
import ./ship { Condition, Load, Ship }
import ./units { Position, Weight }

pub data Job { ship: Ship, start: Start, pours: List<Pour> }

Job is Json

// The ship's total weight before the first pour, and her centre of gravity.
pub data Start { weight: Weight, forward: Position, starboard: Position = 0 }

pub data Pour {
  hold: Text,  // Only a label, for the person who reads the plan.
  weight: Weight,
  forward: Position,
  starboard: Position = 0,
}

pub fn Start.load(self) -> Load { Load.at(@weight, @forward, @starboard) }

pub fn Pour.load(self) -> Load { Load.at(@weight, @forward, @starboard) }

// How the ship floats before the first pour. Returns none if that's beyond the table.
pub fn Job.starting_condition(self) -> Condition? { @ship.condition(@start.load()) }
