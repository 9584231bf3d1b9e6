// What the planner answers, for a job that it doesn't refuse.
import ./job { Action, Pour }
import ./ship { Condition }
import ./units { Tonnes }

// An action, and how the ship floats after it.
pub data Step { action: Action, condition: Condition }

// The furthest that the depth-first search got. `next` has each different action that was left.
pub data Attempt { steps: List<Step>, next: List<Leftover> }

// An action, how many like it are left, and what would happen if one of them came next.
pub data Leftover { action: Action, count: Size, prospect: Prospect }

pub type Prospect =
  | hold_has_ballast
  | beyond_table(weight: Tonnes)
  | floats(Condition)  // This may be within her limits or outside them.

// A pour that's too big to fit anywhere, and how many like it the job has.
pub data Oversized { pour: Pour, count: Size }

pub type Outcome =
  | planned(steps: List<Step>)
  | ends_outside_limits(Condition)  // No order works, since they all end in this condition.
  | too_big(List<Oversized>)        // No order works, since these pours fit nowhere.
  | no_order_works(Attempt)         // The depth-first search ruled out every order.
  | gave_up(Attempt)                // Both searches ran out of tries, and an order may still exist.
