import random
import ./barge { job_of, pour_at, pouring }
import ./model

test "an order has to have each action exactly once" {
  (one, other) = (pour_at(1), pour_at(2))
  job = job_of([one, one, other])
  expect works(job, pouring([one, other, one]))
  expect not works(job, pouring([one, other]))
  expect not works(job, pouring([one, other, other]))
  expect not works(job, pouring([one, one, other, pour_at(0)]))
}

test "a shuffled order works just when the model says so" {
  var working = 0
  for seed in 0..5_000 {
    job = model.random_ballasted_job(u64(seed))
    var rng = random.new(seed), order = model.actions_of(job)
    rng.shuffle(edit order)
    expect works(job, order) == model.stays_safe_and_dry(job, order)
    if works(job, order) { working += 1 }
  }

  expect 100 <= working <= 4_900
}
