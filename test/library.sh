#!/bin/sh
# Uses the library from another project, as README.md says to. It runs in an empty folder.
set -eu

project=$(cd "$(dirname "$0")/.." && pwd)
stet new caller tool empty
cd caller
stet add "$project" acme/holdplan

# README's own example, and then each other thing that it offers a caller.
sed -n '/^```stet$/,/^```$/p' "$project/README.md" | grep -v '^```' > src/readme.stet
cp "$project/examples/coaster.json" src
cat > src/readme.tests <<'END'
import acme/holdplan { BeyondTable, Condition, Discharge, Limits, Load, Oversized, Pour, Row, Ship, Start }

const coaster: [u8] = embed "coaster.json"

test "a job is read from JSON" {
  expect places_in_order(coaster.utf8_lossy()) == "1, 3, 1, 3, 2, 2"
}

test "a job is built, planned, described and refused" {
  row = Row { weight: 1_000, draft: 1, balance_point: 0, moment_to_trim: 10, moment_to_heel: 1_000 }
  ship = Ship {
    hydrostatics: [row, Row { ..row, weight: 2_000, draft: 2 }],
    limits: Limits { max_draft: 2, max_trim_by_head: 1, max_trim_by_stern: 1, max_list: 1 },
  }

  pour = Pour { hold: "1", weight: 500, forward: 1 }
  job = Job { ship, start: Start { weight: 1_000, forward: 0 }, pours: [pour] }
  expect job.starting_condition()
    == Condition { weight: 1_000, draft: 1, bow_draft: 1, stern_draft: 1, trim: 0, list: 0 }
  expect holdplan.plan(job) is :planned([step]) and step.action == :pour(pour) and step.condition.trim == -0.5
  expect holdplan.plan(job, max_tries: 0) is :gave_up(attempt) and attempt.next.size == 1
  expect holdplan.describe(job, holdplan.plan(job)).starts_with("Found an order for 1 pour")
  expect holdplan.plan(Job { ..job, pours: [pour, pour, pour] }) fails BeyondTable {
    occasion: :loaded,
    ..,
  }

  (ahead, astern) = (Pour { ..pour, forward: 5 }, Pour { ..pour, weight: 250, forward: -5 })
  expect holdplan.plan(Job { ..job, pours: [astern, ahead, astern] })
    == :too_big([Oversized { pour: ahead, count: 1 }])

  water = Discharge { tank: "H1", weight: 200, forward: 1, hold: "1" }
  wet = Job { ..job, start: Start { weight: 1_200, forward: 0 }, ballast: [water] }
  expect holdplan.plan(wet) is :planned([first, _]) and first.action == :pump(water)
  expect holdplan.plan(wet, max_tries: 0) is :gave_up(stuck) and stuck.next[0].prospect == :hold_has_ballast
  expect holdplan.plan(Job { ..wet, pours: [] }) fails :unknown_hold("H1", "1")
  expect holdplan.plan(Job { ..wet, pours: [pour, Pour { ..pour, hold: "1 " }] }) fails :misspelled_hold("1", "1 ")

  condition = ship.condition(Load.at(2_000, 0, 1)) else panic("the table covers that weight")
  expect ship.limits.breaches(condition) == [:list_to_starboard]

  // This pour leaves her stern at 1.24975 m.
  limits = Limits { ..ship.limits, min_stern_draft: 1.25 }
  lifted = Job { ..job, ship: Ship { ..ship, limits }, pours: [Pour { ..pour, forward: 1.001 }] }
  :ends_outside_limits(loaded) = holdplan.plan(lifted) else panic("her stern is too shallow")
  expect limits.breaches(loaded) == [:shallow_stern]
  expect loaded.stern_draft == 1.25 and loaded.stern_draft_rounded_down() == 1.249
}
END

stet test src/readme.tests
