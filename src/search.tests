import ./barge { job_of, pour_at, pouring, water_at }
import ./job { Pour, Start }
import ./units { Metres }

fn search(pours: [Pour], max_tries: Size = 1_000_000) -> Verdict {
  depth_first(job_of(pours), max_tries)
}

test "no pours need no order" { expect search([], max_tries: 0) == :found([]) }

test "pours alternate to keep the trim and the list" {
  (bow, stern) = (pour_at(8), pour_at(-8))
  expect search([bow, bow, stern, stern]) == :found(pouring([bow, stern, bow, stern]))

  (port_side, starboard_side) = (pour_at(0, -8), pour_at(0, 8))
  expect search([port_side, port_side, starboard_side])
    == :found(pouring([port_side, starboard_side, port_side]))
}

test "the pour that leaves her nearest the middle of her limits is tried first" {
  (listing, upright) = (pour_at(1, 5), pour_at(2))
  expect search([listing, upright]) == :found(pouring([upright, listing]))

  // The middle is now half a metre by the stern, and there's no room at all to list.
  (level, aft) = (pour_at(0), pour_at(-4))
  var job = job_of(each([level, aft], [aft, level]))
  job.ship.limits.max_trim_by_head = 0
  job.ship.limits.max_list = 0
  expect depth_first(job, max_tries: 100) == :found(pouring([aft, level]))
}

test "from outside her limits, the pour that swings her furthest is tried first" {
  // She starts 1.2 m by the stern. Either forward pour would bring her inside, and lead on to a
  // plan.
  (big, levelling, aft) = (pour_at(15), pour_at(12), pour_at(-6))
  job = job_of([levelling, aft, big], Start { weight: 1_000, forward: -1.2 })
  expect depth_first(job, max_tries: 100) == :found(pouring([big, aft, levelling]))
}

test "with ballast, the step that swings her furthest is tried first" {
  (gentle, ahead, peak) = (pour_at(1), pour_at(8), water_at(9))
  job = Job { ..job_of([gentle, ahead], Start { weight: 2_000, forward: 0 }), ballast: [peak] }
  expect depth_first(job, max_tries: 100) == :found([:pump(peak), :pour(ahead), :pour(gentle)])
}

test "a discharge costs a try as a pour does" {
  // Going straight through has three stages, and two kinds to try at each.
  job = Job {
    ..job_of([pour_at(1)], Start { weight: 2_000, forward: 0 }),
    ballast: [water_at(2), water_at(2)],
  }

  expect depth_first(job, max_tries: 5) is :out_of_tries(_)
  expect depth_first(job, max_tries: 6) is :found(_)
}

test "a dead end is backed out of" {
  // The big pour needs the full metre by the stern first, which the gentlest start would spoil.
  (gentle, aft, big) = (pour_at(-1), pour_at(-10), pour_at(20))
  expect search([gentle, aft, big]) == :found(pouring([aft, big, gentle]))
}

test "the last pour has to be within limits too" {
  expect search([pour_at(6), pour_at(5)]) == :exhausted(pouring([pour_at(5)]))
}

test "a search that's cut short doesn't say that it tried everything" {
  // This has four stages within limits, and three kinds to try at each.
  hopeless = [pour_at(-1), pour_at(-8), pour_at(20)]
  expect search(hopeless, max_tries: 12) == :exhausted(pouring([pour_at(-1), pour_at(-8)]))
  expect search(hopeless, max_tries: 3) == :out_of_tries(pouring([pour_at(-1)]))
  expect search(hopeless, max_tries: each(0..12)) is :out_of_tries(_)
}

test "more tries never show a shorter attempt" {
  pours = [pour_at(-1), pour_at(-2), pour_at(-3), pour_at(4), pour_at(30)]
  var longest = 0
  for max_tries in 0..80 {
    :out_of_tries(furthest) = search(pours, max_tries) else panic("its 16 stages need 80 tries")
    expect furthest.size >= longest
    longest = furthest.size
  }

  expect longest == 4
}

test "a set of pours is explored once, whatever order it's reached in" {
  var pours = List.filled_by(10, i => pour_at(Metres.units(i)))
  pours.push(pour_at(30))
  expect search(pours, max_tries: 11 << 10) is :exhausted(_)
}

test "equal pours aren't tried in each other's places" {
  pours = List.filled(25, pour_at(0)) + [pour_at(30)]
  expect search(pours, max_tries: 2 * 26) is :exhausted(_)
}
