import ./barge { job_of, pour_at }
import ./job { Start }

test "a plan says how the ship floats after each pour" {
  (bow, stern) = (pour_at(15, 2), pour_at(-7))
  expect plan(job_of([bow, stern])) == :planned([
    Step { pour: stern, condition: Condition { weight: 1_100, draft: 1.1, trim: 0.7, list: 0 } },
    Step { pour: bow, condition: Condition { weight: 1_200, draft: 1.2, trim: -0.8, list: 0.2 } },
  ])
}

test "a cargo that ends outside the limits needs no search" {
  expect plan(job_of(List.filled(31, pour_at(0))), max_tries: 0)
    == :ends_outside_limits(Condition { weight: 4_100, draft: 4.1, trim: 0, list: 0 })
}

test "ruling out every order is told apart from giving up" {
  job = job_of([
    pour_at(-1),
    pour_at(-8),
    pour_at(20),
    pour_at(-11),
    pour_at(0, 30),
    pour_at(0, -30),
  ])
  expect plan(job) is :no_order_works(_)
  expect plan(job, max_tries: 6) is :gave_up(_)
}

test "a failed search says how far it got, and what each pour that's left would do" {
  (aft, bow, stern) = (pour_at(-5), pour_at(30), pour_at(-28))
  :no_order_works(attempt) =
    plan(job_of([bow, stern, aft, bow, stern])) else panic("no order works")
  expect attempt.steps.map(step => step.pour) == [aft]
  expect attempt.next == [
    Step { pour: bow, condition: Condition { weight: 1_200, draft: 1.2, trim: -2.5, list: 0 } },
    Step { pour: stern, condition: Condition { weight: 1_200, draft: 1.2, trim: 3.3, list: 0 } },
  ]
}

test "the ship may start outside her limits, if the first pour brings her inside" {
  start = Start { weight: 1_000, forward: -2 }
  expect plan(job_of([pour_at(1), pour_at(12)], start)) is :planned([first, _])
    and first.pour == pour_at(12)
  expect plan(job_of([pour_at(6), pour_at(7)], start)) is :no_order_works(_)
  expect plan(job_of([], start)) == :planned([])
}

test "a weight beyond the table is refused" {
  expect plan(job_of([pour_at(0)], Start { weight: 999.999, forward: 0 })) fails BeyondTable {
    occasion: :starting,
    ..,
  }

  expect plan(job_of([pour_at(0)], Start { weight: 4_900.001, forward: 0 })) fails BeyondTable {
    occasion: :loaded,
    ..,
  }

  expect plan(job_of([pour_at(0)], Start { weight: 4_900, forward: 0 })) is :ends_outside_limits(_)
}

test "pours whose moments would overflow are refused by their weight" {
  huge = Pour { hold: "1", weight: 10_000_000, forward: 1_000 }
  expect plan(job_of(List.filled(1_000, huge))) fails BeyondTable { occasion: :loaded, .. }
}
