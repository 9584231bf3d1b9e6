// This folder has the owner's own cases, each with all that the command prints for it, in a file
// for each rule. These are the jobs that they start from.
import ../examples
import ../hydrostatics { Row }
import ../job { Discharge, Job, Pour, Start }
import ../ship { Limits, Ship }
import ../units { Length, Position, Weight }

pub fn pour(hold: Str, weight: Weight, forward: Position, starboard: Position = 0) -> Pour {
  Pour { hold, weight, forward, starboard }
}

// The example job, with every pour on the centreline and no limit for the berth.
pub fn plain_coaster() -> Job {
  var job = examples.coaster()
  job.ship.limits.max_end_draft = none
  for edit item in job.pours { item.starboard = 0 }

  job
}

// The coaster, with ballast in her fore peak and in her after hold, which is called `hold`.
pub fn flooded_coaster(hold: Text, pours: [Pour]) -> Job {
  var job = plain_coaster()
  job.ship.limits = Limits {
    max_draft: 7.35,
    max_trim_by_head: 0.5,
    max_trim_by_stern: 2.5,
    max_list: 3,
  }

  job.start = Start { weight: 3_600, forward: -3.2 }
  job.pours = pours
  job.ballast = [
    Discharge { tank: "FP", weight: 400, forward: 36 },
    Discharge { tank: "H3", weight: 800, forward: -22, hold },
  ]
  job
}

// A ship that draws a metre for each 1,000 t, and is trimmed a metre by 5,000 t m.
pub fn pontoon(min_stern_draft: Length?, start: Start, pours: [Pour]) -> Job {
  row = Row { weight: 2_000, draft: 2, balance_point: 0, moment_to_trim: 50, moment_to_heel: 100 }
  limits = Limits {
    max_draft: 7,
    min_stern_draft,
    max_trim_by_head: 1,
    max_trim_by_stern: 2.5,
    max_list: 3,
  }

  Job {
    ship: Ship { hydrostatics: [row, Row { ..row, weight: 8_000, draft: 8 }], limits },
    start,
    pours,
  }
}
