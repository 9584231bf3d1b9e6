import ./barge { job_of, pour_at, pouring }
import ./model

test "an excess adds up her deeper end, her other limits and a share of her list" {
  var ship = job_of([]).ship
  ship.limits.max_end_draft = 1
  expect excess_of(ship, Load.at(1_000, 0, 1)) == 0.0

  // She draws 3 m at the bow and 1 m aft, with 2 m of trim and 2 degrees of list.
  expect excess_of(ship, Load.at(2_000, 1, 1)) == 2.0 + 1.0 + metres_per_degree

  // Here both ends are a metre too deep.
  expect excess_of(ship, Load.at(2_000, 0, 0)) == 1.0
}

test "each step of the first order costs a try, and so does each that a swap changes" {
  (big, aft) = (pour_at(15), pour_at(-7))
  expect anneal(job_of([aft, big]), max_tries: 1) is none
  expect anneal(job_of([aft, big]), max_tries: 2) == pouring([aft, big])
  expect anneal(job_of([big, aft]), max_tries: 2) is none
  expect anneal(job_of([big, aft]), max_tries: 3) == pouring([aft, big])
}

test "swaps find an order for nearly every small job that has one, and more tries keep it" {
  set_time_limit(120s)
  has_end_limits = each(false, true)

  // Few of these jobs have an order, so it draws until a hundred do.
  var seed = u64(0), found = 0, missed = 0
  while found + missed < 100 {
    seed += 1
    var job = model.random_ballasted_job(seed)
    if has_end_limits {
      job = model.with_least_stern(model.in_shallow_berth(job, seed), seed)
    }

    if anneal(job, max_tries: 500) is some(order) {
      expect model.stays_safe_and_dry(job, order)
      expect anneal(job, max_tries: 1_000_000) == order
      found += 1
    } else if model.actions_of(job).size >= 2 and model.some_order_works(job) {
      missed += 1
    }
  }

  expect found >= 90
}
