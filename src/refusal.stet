// Refuses a job that can't be planned as it stands, and says why.
import ./hydrostatics
import ./job { Job, hold_key }
import ./ship { Ship }
import ./units { Tonnes }

pub type Occasion = starting | loaded

pub data BeyondTable { occasion: Occasion, weight: Tonnes, lowest: Tonnes, highest: Tonnes }

BeyondTable is Shown {
  fn text(self) -> Text {
    "the {@occasion} weight of {@weight} t is beyond the hydrostatic table, which runs from {@lowest} t to {@highest} t"
  }
}

pub type InvalidBallast =
  | unknown_hold(tank: Text, hold: Text)
  | misspelled_hold(in_ballast: Text, in_pour: Text)
  | too_heavy(ballast: Tonnes, start: Tonnes)

InvalidBallast is Shown {
  fn text(self) -> Text {
    match self {
      :unknown_hold(tank, hold) =>
        "the ballast in tank \"{tank}\" is in hold \"{hold}\", which no pour names"
      :misspelled_hold(in_ballast, in_pour) => "hold \"{in_ballast}\" has ballast, but a pour names hold \"{in_pour}\", which differs only in spaces or capitals"
      :too_heavy(ballast, start) => "the ballast adds up to {ballast} t, but has to be less than the starting weight of {start} t"
    }
  }
}

// Fails for the first fault that it finds. A job that passes has a bounded weight of ballast and of
// cargo, so its moments can't overflow.
pub fn check_job(job: Job) {
  check_ballast(job)
  check_weight(job.ship, :starting, job.start.weight)
  check_weight(job.ship, :loaded, job.start.weight + job.cargo_weight() - job.ballast_weight())
}

fn check_ballast(job: Job) {
  claim fails
    == (job.has_unknown_hold()
      or job.has_misspelled_hold()
      or job.ballast_kilograms() >= job.start.weight.units)

  check_holds_are_known(job)
  check_spelling(job)

  ballast = job.ballast_weight()
  if ballast >= job.start.weight { fail InvalidBallast.too_heavy(ballast, job.start.weight) }
}

fn check_holds_are_known(job: Job) {
  claim fails == job.has_unknown_hold()

  holds = Set.of(job.pours.map(pour => pour.hold))
  for water in job.ballast {
    if water.hold is some(hold) and not holds.has(hold) {
      fail InvalidBallast.unknown_hold(water.tank, hold)
    }
  }
}

// Refuses a pour whose hold has the same key as one with ballast, but is spelled another way.
//
// `spellings` only keeps the last spelling of each key. That misses nothing: if the ballast has
// both "No 3" and "no3", then the pours have both too, since every hold is known by now. So
// whichever of the two is kept, a pour has the other.
fn check_spelling(job: Job) {
  proved require not job.has_unknown_hold()
  claim fails == job.has_misspelled_hold()

  var spellings = Map<List<Char>, Text>()
  for i, water in job.ballast {
    invariant every key, hold in spellings {
      key == hold_key(hold) and any other in job.ballast { other.hold == hold }
    }

    invariant every earlier in job.ballast[..i] {
      if earlier.hold is some(hold) { spellings.has(hold_key(hold)) }
    }

    if water.hold is some(hold) { spellings[hold_key(hold)] = hold }
  }

  for pour in job.pours {
    if spellings.get(hold_key(pour.hold)) is some(hold) and hold != pour.hold {
      fail InvalidBallast.misspelled_hold(hold, pour.hold)
    }
  }
}

fn check_weight(ship: Ship, occasion: Occasion, weight: Tonnes) {
  rows = ship.hydrostatics
  if not hydrostatics.covers(rows, weight) {
    fail BeyondTable {
      occasion,
      weight,
      lowest: rows[0].weight,
      highest: rows[rows.size - 1].weight,
    }
  }
}
