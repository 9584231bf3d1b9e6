// Runs the real command on generated jobs, and reads what it prints as the officer would. The rows
// that are read back have to be the planner's, and to agree with the model.
import json
import server/scenarios { run_command }
import ./barge { job_of, pour_at }
import ./bulk_carrier
import ./command { with_tool }
import ./job { Action, Discharge, Job, Pour }
import ./model
import ./outcome { Attempt, Prospect, Step }
import ./planner
import ./ship { Condition, Limits }
import ./units { Degrees, Metres, Tonnes }

// Cells are two or more spaces apart.
fn cells_of(line: Str) -> List<Text> {
  var cells = List<Text>()
  for cell in line.split_text("  ") {
    if not cell.is_blank() { cells.push(cell.trim()) }
  }

  cells
}

// Reads a number with three decimal places and no sign but a minus, in thousandths.
fn read_figure(cell: Str) -> Int {
  (whole, some(fraction)) = cell.cut('.') else panic("{cell} has no point")
  expect fraction.size == 3 and not whole.starts_with("+")
  "{whole}{fraction}".to_int() else panic("{cell} isn't a number")
}

// Reads a cell such as "0.500 head". Only a figure of zero has no side.
fn read_sided(cell: Str, positive: Str, negative: Str) -> Int {
  (number, side) = cell.cut(' ')
  figure = read_figure(number)
  expect if side is some(word) {
    figure > 0 and [positive, negative].has(word)
  } else {
    figure == 0
  }

  if side == negative { -figure } else { figure }
}

fn read_pour(cells: [Text]) -> Pour {
  [hold, weight, forward, starboard] = cells else panic("a pour has four cells")
  Pour {
    hold,
    weight: Tonnes.units(read_figure(weight)),
    forward: Metres.units(read_figure(forward)),
    starboard: Metres.units(read_figure(starboard)),
  }
}

// Reads the cells that say what's done. They only begin with a verb if the job has ballast.
fn read_action(job: Job, cells: [Text]) -> Action {
  if job.ballast.is_empty() { return :pour(read_pour(cells)) }
  row = read_pour(cells[1..])
  if cells[0] == "pour" { return :pour(row) }
  expect cells[0] == "pump"
  :pump(Discharge {
    tank: row.hold,
    weight: row.weight,
    forward: row.forward,
    starboard: row.starboard,
  })
}

// A discharge's hold isn't printed.
fn as_printed(action: Action) -> Action {
  if action is :pump(water) { :pump(Discharge { ..water, hold: none }) } else { action }
}

// Nor does the table say whether the stern's draft was rounded up.
fn as_tabled(condition: Condition) -> Condition {
  Condition { ..condition, is_stern_rounded_up: false }
}

// The words that depend on whether the job has ballast.
data Phrases { headings: Text, work: Text, step: Text, left: Text, faults: Text, unchecked: Text }

fn phrases_for(job: Job) -> Phrases {
  pours = job.pours.size.with_noun("pour", "pours")
  if job.ballast.is_empty() {
    Phrases {
      headings: "Hold|Pour t",
      work: pours,
      step: "pour",
      left: "Still to pour:",
      faults: "breaks a limit on the way",
      unchecked: "Hull stress isn't checked.",
    }
  } else {
    Phrases {
      headings: "Action|Where|Weight t",
      work: "{pours} and {job.ballast.size.with_noun("discharge", "discharges")}",
      step: "step",
      left: "Still to do:",
      faults: "breaks a limit, leaves the table or wets the cargo",
      unchecked: "Hull stress isn't checked.\n"
        + "Pumping during a pour isn't checked: finish each step before the next begins.",
    }
  }
}

fn read_condition(cells: [Text]) -> Condition {
  [weight, draft, bow, stern, trim, list] = cells else panic("a condition has six cells")
  Condition {
    weight: Tonnes.units(read_figure(weight)),
    draft: Metres.units(read_figure(draft)),
    bow_draft: Metres.units(read_figure(bow)),
    stern_draft: Metres.units(read_figure(stern)),
    trim: Metres.units(read_sided(trim, "stern", "head")),
    list: Degrees.units(read_sided(list, "starboard", "port")),
  }
}

// What the officer should be told about a condition.
fn verdict_on(limits: Limits, condition: Condition) -> Text {
  (draft, trim, list) = (condition.draft, condition.trim.abs(), condition.list.abs())
  (end, max_trim) = if condition.trim > 0 {
    ("stern", limits.max_trim_by_stern)
  } else {
    ("head", limits.max_trim_by_head)
  }

  side = if condition.list > 0 { "starboard" } else { "port" }
  var broken = List<Text>()
  if draft > limits.max_draft { broken.push("draft {draft} m (limit {limits.max_draft})") }
  if limits.max_end_draft is some(depth) {
    (bow, stern) = (condition.bow_draft, condition.stern_draft)
    if bow > depth { broken.push("draft {bow} m at the bow (limit {depth})") }
    if stern > depth { broken.push("draft {stern} m at the stern (limit {depth})") }
  }

  shallowest = condition.stern_draft_rounded_down()
  if limits.min_stern_draft is some(least) and shallowest < least {
    broken.push("draft {shallowest} m at the stern (least {least})")
  }

  if trim > max_trim { broken.push("trim {trim} m by the {end} (limit {max_trim})") }
  if list > limits.max_list {
    broken.push("list {list} deg to {side} (limit {limits.max_list})")
  }

  if broken.is_empty() { "within limits" } else { broken.join("; ") }
}

fn words_for(limits: Limits, prospect: Prospect) -> Text {
  match prospect {
    :hold_has_ballast => "hold still has ballast"
    :beyond_table(weight) => "weight {weight} t is beyond the table"
    :floats(condition) => verdict_on(limits, condition)
  }
}

// Checks the table of steps and any warning below it, and returns the paragraphs after those.
fn expect_steps(job: Job, paragraphs: [Text], steps: [Step]) -> List<Text> {
  rows = paragraphs[0].lines().map(line => cells_of(line))
  expect rows[0].join("|")
    == "Step|{phrases_for(job).headings}|Forward m|Starboard m|Total t|Draft m|Bow m|Stern m|Trim m|List deg"

  expect rows[1][0] == "start"
  start = job.starting_condition() else panic("she starts within the table")
  expect read_condition(rows[1][1..]) == as_tabled(start)
  model.expect_figures(job, [], start)

  var printed = List<Step>()
  for i, row in rows[2..] {
    expect row[0] == "{i + 1}"
    printed.push(Step {
      action: read_action(job, row[1..row.size - 6]),
      condition: read_condition(row.last_items(6)),
    })
  }

  expect printed == steps.map(step => Step {
    action: as_printed(step.action),
    condition: as_tabled(step.condition),
  })

  _ = model.expect_safe_steps(job, steps)

  if model.is_within_limits(job, []) { return paragraphs[1..] }
  expect paragraphs[1] == "She starts outside her limits: {verdict_on(job.ship.limits, start)}"
  paragraphs[2..]
}

fn expect_attempt(job: Job, paragraphs: [Text], headline: Str, attempt: Attempt) {
  phrases = phrases_for(job)
  total = model.actions_of(job).size.with_noun(phrases.step, "{phrases.step}s")
  made = "{attempt.steps.size} of {total}"
  expect paragraphs[0] == "{headline}\nThis is not a plan. The furthest attempt made {made}:"

  rest = expect_steps(job, paragraphs[1..], attempt.steps)
  expect rest.size == 2 and rest[0] == phrases.left
  rows = rest[1].lines().map(line => cells_of(line))
  expect rows[0].join("|") == "Count|{phrases.headings}|Forward m|Starboard m|If it came next"
  expect rows[1..].map(row => (row[0], read_action(job, row[1..row.size - 1]), row[row.size - 1]))
    == attempt.next.map(
      left => ("{left.count}", as_printed(left.action), words_for(job.ship.limits, left.prospect))
    )
  model.expect_sound_attempt(job, attempt)
}

type Ending = planned | ends_outside_limits | too_big | no_order_works | gave_up

// Accounts for every line that the command prints, and for its exit code.
fn expect_printout(job: Job, max_tries: Size) -> Ending {
  result = run_command("--max-tries {max_tries} -", input: json.encode(job))
  expect result.stderr == ""
  text = result.stdout.strip_suffix("\n") else panic("the last line is unfinished")
  var paragraphs = List<Text>()
  for paragraph in text.split_text("\n\n") { paragraphs.push(paragraph) }

  phrases = phrases_for(job)
  match planner.plan(job, max_tries) {
    :planned(steps) => {
      expect result.exit_code == 0
      expect paragraphs[0] == "Found an order for {phrases.work}, within every limit after each."
      expect expect_steps(job, paragraphs[1..], steps) == [phrases.unchecked]
      model.expect_sound_plan(job, steps)
      :planned
    }
    :ends_outside_limits(loaded) => {
      expect result.exit_code == 1
      expect text
        == "Proved that no order works: whatever the order, the last {phrases.step} leaves her outside her limits.\n"
          + "  {verdict_on(job.ship.limits, loaded)}"
      model.expect_figures(job, model.actions_of(job), loaded)
      :ends_outside_limits
    }
    :too_big(oversized) => {
      expect result.exit_code == 1 and paragraphs.size == 2
      expect paragraphs[0]
        == "Proved that no order works: each pour below is too big to fit anywhere, and needs splitting."
      rows = paragraphs[1].lines().map(line => cells_of(line))
      expect rows[0].join("|") == "Count|Hold|Pour t|Forward m|Starboard m"
      expect rows[1..].map(row => (row[0], read_pour(row[1..])))
        == oversized.map(big => ("{big.count}", big.pour))
      model.expect_sound_oversized(job, oversized)
      :too_big
    }
    :no_order_works(attempt) => {
      expect result.exit_code == 1
      headline = "Proved that no order works: every order {phrases.faults}."
      expect_attempt(job, paragraphs, headline, attempt)
      :no_order_works
    }
    :gave_up(attempt) => {
      expect result.exit_code == 3
      headline = "Gave up searching. An order may still exist. Split the {phrases.step}s that are left, or allow more tries."
      expect_attempt(job, paragraphs, headline, attempt)
      :gave_up
    }
  }
}

test "the printout of a small job reads back as its outcome" with scenarios {
  set_time_limit(120s)
  is_shallow = each(false, true)
  has_least_stern = each(false, true)
  has_ballast = each(false, true)
  with_tool(() => {
    var endings = List<Ending>()
    for seed in 0..3_000 {
      max_tries = if seed % 3 == 0 { seed % 20 } else { planner.default_max_tries }
      var job = if has_ballast {
        model.random_ballasted_job(u64(seed))
      } else {
        model.random_job(u64(seed), holds: 3)
      }

      if is_shallow { job = model.in_shallow_berth(job, u64(seed)) }
      if has_least_stern { job = model.with_least_stern(job, u64(seed)) }
      endings.push(expect_printout(job, max_tries))
    }

    // The jobs have to reach every ending, or this test would show little.
    for ending in Ending.all { expect endings.count(other => other == ending) >= 15 }
  })
}

test "the printout of a real cargo reads back as its outcome" with scenarios {
  pour_count = each(20, 30, 40)
  job = if each(false, true) {
    bulk_carrier.solvable_job_in_ballast(seed: 1, pour_count)
  } else {
    bulk_carrier.solvable_job(seed: 1, pour_count)
  }

  with_tool(() => {
    expect expect_printout(job, planner.default_max_tries) == :planned
    expect expect_printout(job, max_tries: 15 * job.pours.size) == :gave_up
  })
}

test "a hold's name can't add a row to the table" with scenarios {
  job = job_of([Pour { ..pour_at(1), hold: "1\n2\r\t9" }])
  with_tool(() => {
    lines = run_command("-", input: json.encode(job)).stdout.lines().map(line => cells_of(line))
    expect lines.size == 7 and lines[4][..3] == ["1", "1\u{FFFD}2\u{FFFD}\u{FFFD}9", "100.000"]
  })
}
