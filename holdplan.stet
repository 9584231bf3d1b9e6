// Orders bulk cargo pours into a ship's holds, and discharges of her ballast, so that draft, trim
// and list stay within limits.
//
// This is all that another project can use. The rules, and the claims about them, are in src/.
pub module

import ./src/hydrostatics
import ./src/job
import ./src/outcome
import ./src/planner
import ./src/refusal
import ./src/report
import ./src/ship
import ./src/units

// What the planner is given.
pub type Job = job.Job
pub type Start = job.Start
pub type Pour = job.Pour
pub type Discharge = job.Discharge
pub type Ship = ship.Ship
pub type Limits = ship.Limits
pub type Table = hydrostatics.Table
pub type Row = hydrostatics.Row

// What it answers.
pub type Outcome = outcome.Outcome
pub type Step = outcome.Step
pub type Action = job.Action
pub type Attempt = outcome.Attempt
pub type Leftover = outcome.Leftover
pub type Prospect = outcome.Prospect
pub type Oversized = outcome.Oversized
pub type BeyondTable = refusal.BeyondTable
pub type Occasion = refusal.Occasion
pub type InvalidBallast = refusal.InvalidBallast

// How the ship floats with a given load.
pub type Load = ship.Load
pub type Condition = ship.Condition
pub type Breach = ship.Breach

// The quantities that those are made of.
pub type Tonnes = units.Tonnes
pub type Metres = units.Metres
pub type Degrees = units.Degrees
pub type TonneMetres = units.TonneMetres
pub type Weight = units.Weight
pub type Position = units.Position
pub type Length = units.Length
pub type Resistance = units.Resistance
pub type Heel = units.Heel

pub const default_max_tries = planner.default_max_tries

// Orders the job's pours and discharges, or says why it didn't. A try is one of them considered at
// one stage. If `max_tries` don't settle it, a second search gets a quarter as many again.
pub fn plan(job: Job, max_tries: Size = default_max_tries) -> Outcome
    fails BeyondTable | InvalidBallast {
  planner.plan(job, max_tries)
}

// Words the outcome as the command does. It has to be what `plan` returned for `job`.
pub fn describe(job: Job, outcome: Outcome) -> Text { report.describe(job, outcome) }
