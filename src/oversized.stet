// Lists a job's pours that are too big. fit.stet decides that for each one.
import ./fit
import ./job { Action, Job, Pour }
import ./kinds { group, kinds_of }
import ./outcome { Oversized }

pub fn oversized_pours(job: Job) -> List<Oversized> {
  claim shows_what_is_too_big(job, result)
  claim every big in result { job.pours.has(big.pour) and fit.never_fits(job, big.pour) }

  claim every pour in job.pours {
    if fit.never_fits(job, pour) { not result.is_empty() }
  }

  (kinds, counts) = group(job.actions())
  survey = fit.survey_of(job)
  prove every pour: Pour {
    job.all_actions().count_of(:pour(pour)) == job.pours.count_of(pour)
  } by {
    job.pours_are_actions(pour)
  }

  prove every pour in job.pours { kinds.has(:pour(pour)) }
  var oversized = List<Oversized>()
  for kind, action in kinds {
    invariant oversized.map(big => Action.pour(big.pour))
      == kinds[..kind].filter(other => is_oversized(job, other))

    // Without this, the prover takes a long time over the counts, and may give up.
    invariant every big in oversized { big.count == job.pours.count_of(big.pour) }

    if action is :pour(pour) and fit.is_too_big(job, survey, pour) {
      oversized.push(Oversized { pour, count: counts[kind] })
    }
  }

  oversized
}

// `oversized` has each different pour that's too big, once, in the job's order and with its count.
pub spec fn shows_what_is_too_big(job: Job, oversized: [Oversized]) -> Bool {
  oversized.map(big => Action.pour(big.pour))
      == kinds_of(job.all_actions()).filter(action => is_oversized(job, action))
    and every big in oversized { big.count == job.pours.count_of(big.pour) }
}

spec fn is_oversized(job: Job, action: Action) -> Bool {
  action is :pour(pour) and fit.never_fits(job, pour)
}
