// The library's way in: `plan` takes a loading job, and orders its pours and discharges, or says
// why it didn't.
import ./attempt { attempt_of, shows_what_is_left }
import ./figures { condition_of, has_true_figures, steps_of, total_load }
import ./fit
import ./job { Action, Job, never_pumps_under_cargo }
import ./kinds { kinds_of }
import ./outcome { Outcome }
import ./oversized { oversized_pours, shows_what_is_too_big }
import ./refusal { BeyondTable, InvalidBallast }
import ./search
import ./swaps

// This takes a few seconds to use up.
pub const default_max_tries = 20_000_000

// Refuses a faulty job, and rules out one that ends outside her limits or has a pour that's too
// big. For any other, it searches for an order. Those steps are at the end, after the claims.
pub fn plan(job: Job, max_tries: Size = default_max_tries) -> Outcome {
  spec rows = job.ship.hydrostatics
  spec limits = job.ship.limits
  spec has_invalid_ballast = job.ballast_kilograms() >= job.start.weight.units
    or job.has_unknown_hold()
    or job.has_misspelled_hold()

  claim terminates

  // Ballast is refused exactly when it's no lighter than the ship that includes it, or is in a
  // hold that no pour names, or that some pour names with other spaces or capitals.
  claim (fails InvalidBallast) == has_invalid_ballast

  // Any other job is refused exactly when the ship starts or ends at a weight beyond the table.
  claim fails
    == (has_invalid_ballast
      or not (rows[0].weight <= job.start.weight <= rows[rows.size - 1].weight)
      or not (rows[0].weight.units
        <= job.kilograms(job.all_actions())
        <= rows[rows.size - 1].weight.units))

  // A refusal gives that weight, and the table's own range.
  claim if fails BeyondTable { occasion, weight, lowest, highest } {
    weight.units == job.kilograms(if occasion is :starting { [] } else { job.all_actions() })
      and not (lowest <= weight <= highest)
      and lowest == rows[0].weight
      and highest == rows[rows.size - 1].weight
  }

  // A plan has each pour and each discharge once, and the ship is within every limit after each.
  claim if succeeds and result is :planned(steps) {
    job.is_solved_by(steps.map(step => step.action))
  }

  // Each step has the ship's figures after that step.
  claim if succeeds and result is :planned(steps) { has_true_figures(job, steps) }

  // The officer is never handed a plan that shows the ship too deep or leaning too far.
  claim if succeeds and result is :planned(steps) {
    every step in steps {
      step.condition.draft <= limits.max_draft
        and -limits.max_trim_by_head <= step.condition.trim <= limits.max_trim_by_stern
        and -limits.max_list <= step.condition.list <= limits.max_list
    }
  }

  // Nor one that takes her off either end of her table.
  claim if succeeds and result is :planned(steps) {
    every step in steps {
      rows[0].weight <= step.condition.weight <= rows[rows.size - 1].weight
    }
  }

  // Nor one that grounds her in the berth.
  claim if succeeds and result is :planned(steps) and limits.max_end_draft is some(depth) {
    every step in steps {
      step.condition.bow_draft <= depth and step.condition.stern_draft <= depth
    }
  }

  // Nor one that lifts her propeller, even by less than the millimetre that's shown.
  claim if succeeds and result is :planned(steps) and limits.min_stern_draft is some(least) {
    every step in steps { step.condition.whole_stern_millimetres() >= least.units }
  }

  // Nor one that still has ballast to pump out of a hold, once cargo has gone into it.
  claim if succeeds and result is :planned(steps) {
    never_pumps_under_cargo(steps.map(step => step.action))
  }

  // A cargo that could have been loaded is never called impossible.
  claim if succeeds and result is :ends_outside_limits(_) | :too_big(_) | :no_order_works(_) {
    every order: List<Action> { not job.is_solved_by(order) }
  }

  // A cargo that would end outside the limits is always told so, however few the tries.
  claim if succeeds and not job.all_actions().is_empty() {
    (result is :ends_outside_limits(_)) == not job.is_safe_with(job.all_actions())
  }

  // Any other cargo with a pour that's too big is told that, however few the tries.
  claim if succeeds and result is not :ends_outside_limits(_) {
    (result is :too_big(_)) == any pour in job.pours { fit.never_fits(job, pour) }
  }

  claim if succeeds and result is :too_big(oversized) { shows_what_is_too_big(job, oversized) }

  // It only gives up if it had too few tries to look at every selection of the steps.
  claim if succeeds and result is :gave_up(_) { max_tries < search.enough_tries(job.all_actions()) }

  // So the default settles any 19 steps, and seven different ones that come up to seven times each.
  claim if succeeds and result is :gave_up(_) and max_tries >= default_max_tries {
    job.all_actions().size > 19
      and (kinds_of(job.all_actions()).size > 7
        or any action in job.all_actions() { job.all_actions().count_of(action) > 7 })
  } by {
    search.tries_for_few_actions(job.all_actions())
    search.tries_for_few_kinds(job.all_actions())
  }

  // The figures that explain a failure are the ship's own too.
  claim if succeeds and result is :ends_outside_limits(condition) {
    job.floats_as(condition, job.all_actions()) and not limits.allow(condition)
  }

  claim if succeeds and result is :no_order_works(attempt) | :gave_up(attempt) {
    order = attempt.steps.map(step => step.action)
    job.can_begin_with(order)
      and has_true_figures(job, attempt.steps)
      and shows_what_is_left(job, order, attempt.next)
  }

  refusal.check_job(job)

  actions = job.actions()
  loaded = total_load(job, actions)
  if not actions.is_empty() and job.ship.safe_condition(loaded) is none {
    prove every order: List<Action> { not job.is_solved_by(order) } by {
      job.every_order_ends_alike(order)
    }

    return :ends_outside_limits(condition_of(job.ship, loaded))
  }

  oversized = oversized_pours(job)
  if not oversized.is_empty() {
    prove every order: List<Action> { not job.is_solved_by(order) } by {
      fit.no_order_has(job, oversized[0].pour, order)
    }

    return :too_big(oversized)
  }

  match find_order(job, max_tries) {
    :found(order) => {
      proof job.like_holds_are_drained_first(order)
      :planned(steps_of(job, order))
    }
    :exhausted(furthest) => :no_order_works(attempt_of(job, furthest))
    :out_of_tries(furthest) => :gave_up(attempt_of(job, furthest))
  }
}

// The depth-first search has all of `max_tries`, so the swaps never change an answer that it can
// give. They get a quarter as many again, which is plenty for a real ship.
fn find_order(job: Job, max_tries: Size) -> search.Verdict {
  claim if result is :found(order) { job.is_solved_by(order) }
  claim if result is :exhausted(_) {
    every order: List<Action> { not job.is_solved_by(order) }
  }

  claim if result is :exhausted(run) | :out_of_tries(run) { job.can_begin_with(run) }
  claim if result is :out_of_tries(_) { max_tries < search.enough_tries(job.all_actions()) }

  verdict = search.depth_first(job, max_tries)
  if verdict is :out_of_tries(_) and swaps.anneal(job, max_tries / 4) is some(order) {
    return :found(order)
  }

  verdict
}
