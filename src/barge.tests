// A ship for tests, whose figures are easy to work out by hand. From 1,000 t to 5,000 t, each
// 1,000 t adds a metre of draft, and each 1,000 t m of moment gives a metre of trim or a degree of
// list. She may have one metre of trim, and one degree of list.
import ./hydrostatics { Row }
import ./job { Action, Discharge, Job, Pour, Start }
import ./ship { Limits, Ship }
import ./units { Position }

const barge = Ship {
  hydrostatics: [
    Row { weight: 1_000, draft: 1, balance_point: 0, moment_to_trim: 10, moment_to_heel: 1_000 },
    Row { weight: 5_000, draft: 5, balance_point: 0, moment_to_trim: 10, moment_to_heel: 1_000 },
  ],
  limits: Limits { max_draft: 4, max_trim_by_head: 1, max_trim_by_stern: 1, max_list: 1 },
}

pub fn job_of(pours: [Pour], start: Start = Start { weight: 1_000, forward: 0 }) -> Job {
  Job { ship: barge, start, pours }
}

// A pour of 100 t, which trims the barge by a tenth of its distance from midships.
pub fn pour_at(forward: Position, starboard: Position = 0) -> Pour {
  Pour { hold: "{forward}", weight: 100, forward, starboard }
}

// A discharge of 100 t, which trims her as far as a pour there would, but the other way.
pub fn water_at(forward: Position, starboard: Position = 0) -> Discharge {
  Discharge { tank: "T{forward}", weight: 100, forward, starboard }
}

pub fn pouring(pours: [Pour]) -> List<Action> { pours.map(pour => Action.pour(pour)) }
