// A loading job: the ship, her starting condition, the pours and the ballast to pump out.
part proofs/job

import json { Json }
import ./hydrostatics
import ./ship { Condition, Load, Ship }
import ./units { Position, Tonnes, Weight }

pub data Job { ship: Ship, start: Start, pours: List<Pour>, ballast: List<Discharge> = [] }

Job is Json

// The ship's total weight before the first step, and her centre of gravity.
pub data Start { weight: Weight, forward: Position, starboard: Position = 0 }

pub data Pour { hold: Text, weight: Weight, forward: Position, starboard: Position = 0 }

// Some ballast to pump out. The starting condition already includes it.
pub data Discharge {
  tank: Text,  // Only a label, for the person who reads the plan.
  weight: Weight,
  forward: Position,
  starboard: Position = 0,
  hold: Text? = none,  // The cargo hold that the water is in, if it's in one.
}

// What's done in one step of a plan.
pub type Action = pour(Pour) | pump(Discharge)

pub fn Start.load(self) -> Load { Load.at(@weight, @forward, @starboard) }

pub fn Pour.load(self) -> Load { Load.at(@weight, @forward, @starboard) }

// What the action adds to her load.
pub fn Action.load(self) -> Load {
  match self {
    :pour(pour) => pour.load()
    :pump(water) => Load.at(water.weight, water.forward, water.starboard).negated()
  }
}

// The name of the hold or the tank.
pub fn Action.place(self) -> Text {
  match self {
    :pour(pour) => pour.hold
    :pump(water) => water.tank
  }
}

// The cargo hold that this takes ballast out of, if any.
internal fn Action.drained_hold(self) -> read Text? {
  claim every hold: Text { (result == hold) == @drains(hold) }

  :pump(water) = self else return none
  water.hold
}

pub fn Action.pours_into(self, holds: Set<Text>) -> Bool {
  self is :pour(pour) and holds.has(pour.hold)
}

// Two names have the same key if they differ only in white space, or in the case of A to Z.
pub fn hold_key(name: Text) -> List<Char> {
  name.char_list().filter(char => not char.is_space()).map(char => char.lower_ascii())
}

// All that has to be done: the pours and then the discharges, each in the job's order.
pub fn Job.actions(self) -> List<Action> {
  claim result == @all_actions()

  @pours.map(pour => Action.pour(pour)) + @ballast.map(water => Action.pump(water))
}

pub fn Job.cargo_weight(self) -> Tonnes { @pours.sum(pour => pour.weight) }

pub fn Job.ballast_weight(self) -> Tonnes { @ballast.sum(water => water.weight) }

// How the ship floats before the first step. Returns none if that's beyond the table.
pub fn Job.starting_condition(self) -> Condition? {
  claim (result is none) == not hydrostatics.covers(@ship.hydrostatics, @start.weight)
  claim if result is some(condition) { @floats_as(condition, []) }

  @ship.condition(@start.load())
}

pub spec fn Job.all_actions(self) -> [Action] {
  @pours.map(pour => Action.pour(pour)) + @ballast.map(water => Action.pump(water))
}

pub spec fn Job.has_unknown_hold(self) -> Bool {
  any water in @ballast {
    water.hold is some(hold) and every pour in @pours { pour.hold != hold }
  }
}

pub spec fn Job.has_misspelled_hold(self) -> Bool {
  any water in @ballast {
    water.hold is some(hold)
      and any pour in @pours { pour.hold != hold and hold_key(pour.hold) == hold_key(hold) }
  }
}

// What it means for an order to work: it has each of the job's actions exactly once, the ship is
// within her table and every limit after each of them, and no cargo gets wet.
pub spec fn Job.is_solved_by(self, order: [Action]) -> Bool {
  is_permutation(order, @all_actions()) and @stays_safe(order) and @stays_dry(order)
}

// What it means for an order to work as far as it goes: it has no action more often than the job
// does, the ship is within her table and every limit after each, and no cargo gets wet.
pub spec fn Job.can_begin_with(self, order: [Action]) -> Bool {
  (every action in order { order.count_of(action) <= @all_actions().count_of(action) })
    and @stays_safe(order)
    and @stays_dry(order)
}

pub spec fn Job.stays_safe(self, order: [Action]) -> Bool {
  every count in 1..=order.size { @is_safe_with(order[..count]) }
}

pub spec fn Job.stays_dry(self, order: [Action]) -> Bool {
  every i, action in order { not @wets_cargo(order[..i], action) }
}

// `next` is a pour, and `done` leaves ballast in its hold.
pub spec fn Job.wets_cargo(self, done: [Action], next: Action) -> Bool {
  opaque
  next is :pour(pour) and any action in @all_actions() {
    action.drains(pour.hold) and done.count_of(action) < @all_actions().count_of(action)
  }
}

// No hold is pumped out once cargo has gone into it, whatever spaces or capitals either name has.
pub spec fn never_pumps_under_cargo(order: [Action]) -> Bool {
  every later in 0..order.size {
    every earlier in 0..later {
      if order[earlier] is :pour(pour)
          and order[later] is :pump(water)
          and water.hold is some(hold) {
        hold_key(hold) != hold_key(pour.hold)
      }
    }
  }
}

pub spec fn Action.drains(self, hold: Text) -> Bool { self is :pump(water) and water.hold == hold }

pub spec fn Job.is_safe_with(self, done: [Action]) -> Bool {
  ship.is_safe(@ship, @kilograms(done), @forward_moment(done), @starboard_moment(done))
}

// Says that `condition` has the ship's figures after these actions.
pub spec fn Job.floats_as(self, condition: Condition, done: [Action]) -> Bool {
  ship.floats_as(@ship, condition, @kilograms(done), @forward_moment(done), @starboard_moment(done))
}

// Says that `load` is the ship as she started, after these actions.
pub spec fn Job.adds_up_to(self, done: [Action], load: Load) -> Bool {
  load.kilograms == @kilograms(done)
    and load.forward_moment == @forward_moment(done)
    and load.starboard_moment == @starboard_moment(done)
}

pub spec fn Job.kilograms(self, done: [Action]) -> Int {
  @start.weight.units + done.sum(action => action.kilograms())
}

pub spec fn Job.cargo_kilograms(self) -> Int { @pours.sum(pour => pour.weight.units) }

pub spec fn Job.ballast_kilograms(self) -> Int { @ballast.sum(water => water.weight.units) }

pub spec fn Job.forward_moment(self, done: [Action]) -> Int {
  @start.weight.units * @start.forward.units + done.sum(action => action.forward_moment())
}

pub spec fn Job.starboard_moment(self, done: [Action]) -> Int {
  @start.weight.units * @start.starboard.units + done.sum(action => action.starboard_moment())
}

pub spec fn Action.kilograms(self) -> Int {
  match self {
    :pour(pour) => pour.weight.units
    :pump(water) => -water.weight.units
  }
}

pub spec fn Action.forward_moment(self) -> Int {
  match self {
    :pour(pour) => pour.weight.units * pour.forward.units
    :pump(water) => -(water.weight.units * water.forward.units)
  }
}

pub spec fn Action.starboard_moment(self) -> Int {
  match self {
    :pour(pour) => pour.weight.units * pour.starboard.units
    :pump(water) => -(water.weight.units * water.starboard.units)
  }
}
