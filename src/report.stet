// Words the planner's outcome for the chief officer.
import unicode
import ./job { Action, Job, Pour }
import ./outcome { Attempt, Outcome, Oversized, Prospect, Step }
import ./ship { Breach, Condition, Limits }
import ./units { Degrees, Metres }

// All that's worded differently with ballast is in this table or its methods. A job with none is
// only told about pours.
table Wording  | step: Str | still_to: Str | faults: Str {
  cargo_only   | "pour"    | "pour"        | "breaks a limit on the way"
  with_ballast | "step"    | "do"          | "breaks a limit, leaves the table or wets the cargo"
}

fn wording_for(job: Job) -> Wording {
  if job.ballast.is_empty() { :cargo_only } else { :with_ballast }
}

// `outcome` has to be what the planner returned for `job`.
pub fn describe(job: Job, outcome: Outcome) -> Text {
  wording = wording_for(job)
  match outcome {
    :planned(steps) => {
      "Found an order for {wording.work(job)}, within every limit after each.\n\n"
        + steps_table(job, steps)
        + "\n{wording.unchecked()}"
    }
    :ends_outside_limits(loaded) => {
      "Proved that no order works: whatever the order, the last {wording.step} leaves her outside her limits.\n"
        + "  {breaches_text(job.ship.limits, loaded)}\n"
    }
    :too_big(oversized) => {
      "Proved that no order works: each pour below is too big to fit anywhere, and needs splitting.\n\n"
        + oversized_table(oversized)
    }
    :no_order_works(attempt) => {
      "Proved that no order works: every order {wording.faults}.\n" + attempt_text(job, attempt)
    }
    :gave_up(attempt) => {
      "Gave up searching. An order may still exist. Split the {wording.step}s that are left, or allow more tries.\n"
        + attempt_text(job, attempt)
    }
  }
}

fn oversized_table(oversized: [Oversized]) -> Text {
  var rows: List<List<Text>> = [["Count"] + pour_headings]
  for big in oversized { rows.push(["{big.count}"] + pour_cells(big.pour)) }

  unicode.format_table(rows, [:left, :left, :right, :right, :right])
}

fn attempt_text(job: Job, attempt: Attempt) -> Text {
  wording = wording_for(job)
  var rows: List<List<Text>> = [["Count"] + wording.headings() + ["If it came next"]]
  for left in attempt.next {
    verdict = prospect_text(job.ship.limits, left.prospect)
    rows.push(["{left.count}"] + wording.cells(left.action) + [verdict])
  }

  total = (job.pours.size + job.ballast.size).with_noun(wording.step, "{wording.step}s")
  "This is not a plan. The furthest attempt made {attempt.steps.size} of {total}:\n\n"
    + steps_table(job, attempt.steps)
    + "\nStill to {wording.still_to}:\n\n"
    + unicode.format_table(rows, [:left] + wording.alignments())
}

fn prospect_text(limits: Limits, prospect: Prospect) -> Text {
  match prospect {
    :hold_has_ballast => "hold still has ballast"
    :beyond_table(weight) => "weight {weight} t is beyond the table"
    :floats(condition) => breaches_text(limits, condition)
  }
}

fn steps_table(job: Job, steps: [Step]) -> Text {
  start = job.starting_condition() else panic("the planner refuses a start beyond the table")
  wording = wording_for(job)
  var rows = List<List<Text>>()
  rows.push(["Step"] + wording.headings() + condition_headings)
  rows.push(["start"] + wording.headings().map(_ => Text()) + condition_cells(start))
  for i, step in steps {
    rows.push(["{i + 1}"] + wording.cells(step.action) + condition_cells(step.condition))
  }

  var text = unicode.format_table(rows, [:left] + wording.alignments() + condition_alignments)
  if not job.ship.limits.allow(start) {
    text += "\nShe starts outside her limits: {breaches_text(job.ship.limits, start)}\n"
  }

  text
}

fn Wording.work(self, job: Job) -> Text {
  pours = job.pours.size.with_noun("pour", "pours")
  match self {
    :cargo_only => pours
    :with_ballast => "{pours} and {job.ballast.size.with_noun("discharge", "discharges")}"
  }
}

// The plan goes on deck by itself, so it has to say what it leaves out.
fn Wording.unchecked(self) -> Text {
  stress: Text = "Hull stress isn't checked.\n"
  pumping = "Pumping during a pour isn't checked: finish each step before the next begins.\n"
  match self {
    :cargo_only => stress
    :with_ballast => stress + pumping
  }
}

// The columns that say what's done in a step.
fn Wording.headings(self) -> List<Text> {
  match self {
    :cargo_only => pour_headings
    :with_ballast => ["Action", "Where", "Weight t", "Forward m", "Starboard m"]
  }
}

fn Wording.alignments(self) -> List<unicode.Align> {
  match self {
    :cargo_only => [:left, :right, :right, :right]
    :with_ballast => [:left, :left, :right, :right, :right]
  }
}

fn Wording.cells(self, action: Action) -> List<Text> {
  match action {
    :pour(pour) if self is :cargo_only => pour_cells(pour)
    :pour(pour) => ["pour"] + pour_cells(pour)
    :pump(water) => ["pump", water.tank, "{water.weight}", "{water.forward}", "{water.starboard}"]
  }
}

const pour_headings: List<Text> = ["Hold", "Pour t", "Forward m", "Starboard m"]

fn pour_cells(pour: Pour) -> List<Text> {
  [pour.hold, "{pour.weight}", "{pour.forward}", "{pour.starboard}"]
}

const condition_headings: List<Text> = [
  "Total t", "Draft m", "Bow m", "Stern m", "Trim m", "List deg",
]

// Trim and list end with the name of a side, so their figures only line up from the left.
const condition_alignments: List<unicode.Align> = [:right, :right, :right, :right, :left, :left]

fn condition_cells(condition: Condition) -> List<Text> {
  [
    "{condition.weight}",
    "{condition.draft}",
    "{condition.bow_draft}",
    "{condition.stern_draft}",
    trim_text(condition.trim),
    list_text(condition.list),
  ]
}

fn trim_text(trim: Metres) -> Text {
  if trim > 0 { "{trim} stern" } else if trim < 0 { "{-trim} head" } else { "{trim}" }
}

fn list_text(list: Degrees) -> Text {
  if list > 0 { "{list} starboard" } else if list < 0 { "{-list} port" } else { "{list}" }
}

fn breaches_text(limits: Limits, condition: Condition) -> Text {
  if limits.allow(condition) { return "within limits" }
  limits.breaches(condition).map(breach => breach_text(breach, limits, condition)).join("; ")
}

fn breach_text(breach: Breach, limits: Limits, condition: Condition) -> Text {
  match breach {
    :draft => "draft {condition.draft} m (limit {limits.max_draft})"
    :bow_draft => end_draft_text(condition.bow_draft, "bow", limits)
    :stern_draft => end_draft_text(condition.stern_draft, "stern", limits)
    :shallow_stern => {
      least = limits.min_stern_draft else panic("only a limit that's given can be broken")
      "draft {condition.stern_draft_rounded_down()} m at the stern (least {least})"
    }
    :trim_by_head => "trim {-condition.trim} m by the head (limit {limits.max_trim_by_head})"
    :trim_by_stern => "trim {condition.trim} m by the stern (limit {limits.max_trim_by_stern})"
    :list_to_port => "list {-condition.list} deg to port (limit {limits.max_list})"
    :list_to_starboard => "list {condition.list} deg to starboard (limit {limits.max_list})"
  }
}

fn end_draft_text(draft: Metres, end: Str, limits: Limits) -> Text {
  limit = limits.max_end_draft else panic("only a limit that's given can be broken")
  "draft {draft} m at the {end} (limit {limit})"
}
