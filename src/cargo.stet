// The pours that make up a cargo.
import ./ship { Load }
import ./units { Position, Weight }

pub data Pour {
  hold: Text,  // Only a label, for the person who reads the plan.
  weight: Weight,
  forward: Position,
  starboard: Position = 0,
}

pub fn Pour.load(self) -> Load { Load.at(@weight, @forward, @starboard) }
