import ./hydrostatics { Row }
import ./units { Resistance }

const vessel = Ship {
  hydrostatics: [
    Row { weight: 1_000, draft: 2, balance_point: 1, moment_to_trim: 10, moment_to_heel: 100 },
    Row { weight: 3_000, draft: 5, balance_point: -1, moment_to_trim: 30, moment_to_heel: 60 },
  ],
  limits: Limits { max_draft: 3.5, max_trim_by_head: 0.5, max_trim_by_stern: 2, max_list: 1 },
}

fn breaches_at(weight: Weight, forward: Position, starboard: Position) -> List<Breach> {
  condition = vessel.condition(Load.at(weight, forward, starboard)) else panic("it's in the table")
  vessel.limits.breaches(condition)
}

fn ends_at(weight: Weight, forward: Position) -> (Metres, Metres) {
  condition = vessel.condition(Load.at(weight, forward, 0)) else panic("it's in the table")
  (condition.bow_draft, condition.stern_draft)
}

test "draft, trim and list match a calculation by hand" {
  // At 1,500 t the table gives 2.75 m, a balance point of 0.5 m, and moments of 15 and 90 t m.
  // The trim is (1,500 * 0.5 - (1,000 * -3 + 500 * 3)) / 15 = 150 cm, and the list is -180 / 90.
  load = Load.at(1_000, -3, 0).plus(Load.at(500, 3, -0.36))
  expect vessel.condition(load)
    == Condition { weight: 1_500, draft: 2.75, bow_draft: 2, stern_draft: 3.5, trim: 1.5, list: -2 }
}

test "the ends come from the exact draft and trim, and not from the rounded ones" {
  // The draft is 2.0015 m, and the trim is 1,001 * (0.999 - 0.993) / 10.01 = 0.6 cm.
  expect ends_at(1_001, 0.993) == (1.999, 2.005)

  // The draft is 2.0015 m and the trim 1 mm, so neither end needs rounding, though the draft does.
  expect ends_at(1_001, 0.998) == (2.001, 2.002)
  expect ends_at(1_001, 1) == (2.002, 2.001)
}

test "an end that's out of the water is rounded away from zero too" {
  expect ends_at(1_000, -3) == (0, 4)
  expect ends_at(1_000, -3.001) == (-0.001, 4.001)
  expect ends_at(1_000, -2.999) == (0.001, 4)
  expect ends_at(1_000, 5.003) == (4.002, -0.002)
}

test "a figure that's exactly at its limit is within it" {
  expect breaches_at(2_000, -2, 0.04) == []
  expect breaches_at(2_000, 0.5, -0.04) == []
}

test "each limit can be broken" {
  expect breaches_at(2_001, 0, 0) == [:draft]
  expect breaches_at(2_000, 0.501, 0) == [:trim_by_head]
  expect breaches_at(2_000, -2.001, 0) == [:trim_by_stern]
  expect breaches_at(2_000, 0, -0.041) == [:list_to_port]
  expect breaches_at(2_000, 0, 0.041) == [:list_to_starboard]
  expect breaches_at(3_000, 9, 9) == [:draft, :trim_by_head, :list_to_starboard]
}

test "the berth's limit is on each end, and exactly at it is within it" {
  berthed = Ship { ..vessel, limits: Limits { ..vessel.limits, max_end_draft: 3.7 } }

  // At 2,000 t she draws 3.5 m, and 800 t m trims her by 0.4 m. The nudge is a kilogram millimetre.
  (forward, nudge, breach) =
    each((Metres(0.4), 1, Breach.bow_draft), (Metres(-0.4), -1, Breach.stern_draft))
  at_limit = Load.at(2_000, forward, 0)
  nudged = at_limit.plus(Load { kilograms: 0, forward_moment: nudge, starboard_moment: 0 })
  expect berthed.safe_condition(at_limit) is not none and berthed.safe_tilt(at_limit) is not none
  expect berthed.safe_condition(nudged) is none and berthed.safe_tilt(nudged) is none
  expect berthed.condition(nudged) is some(condition)
    and berthed.limits.breaches(condition) == [breach]
}

test "the stern may be exactly at its least draft, but no shallower, wherever the bow is" {
  // At 2,000 t she draws 3.5 m, and 800 t m trims her by 0.4 m. The nudge is a kilogram millimetre.
  (forward, least) = each((Metres(0.4), Metres(3.3)), (Metres(-0.4), Metres(3.7)))
  ready = Ship { ..vessel, limits: Limits { ..vessel.limits, min_stern_draft: least } }
  at_limit = Load.at(2_000, forward, 0)
  nudged = at_limit.plus(Load { kilograms: 0, forward_moment: 1, starboard_moment: 0 })
  expect ready.safe_condition(at_limit) is not none and ready.safe_tilt(at_limit) is not none
  expect ready.safe_condition(nudged) is none and ready.safe_tilt(nudged) is none

  // Rounded away from zero, the stern would seem to be at its limit.
  condition = ready.condition(nudged) else panic("it's in the table")
  expect condition.stern_draft == least and condition.stern_draft_rounded_down() == least - 0.001
  expect ready.limits.breaches(condition) == [:shallow_stern]
}

test "a least draft of 0 is only broken by a stern that's out of the water" {
  limits = Limits { ..vessel.limits, max_trim_by_head: 5, min_stern_draft: 0 }
  nudge = each(-1, 0, 1)
  load =
    Load.at(1_000, 5, 0).plus(Load { kilograms: 0, forward_moment: nudge, starboard_moment: 0 })
  condition = vessel.condition(load) else panic("it's in the table")
  expect condition.stern_draft_rounded_down() == if nudge == 1 { -0.001 } else { 0 }
  expect limits.allow(condition) == (nudge < 1)
}

test "the smallest excess isn't rounded away" {
  expect breaches_at(2_000.001, 0, 0) == [:draft]

  at_limits = Load.at(2_000, 0.5, -0.04)
  nudged = at_limits.plus(Load { kilograms: 0, forward_moment: 1, starboard_moment: -1 })
  expect vessel.condition(nudged) == Condition {
    weight: 2_000,
    draft: 3.5,
    bow_draft: 3.751,
    stern_draft: 3.25,
    trim: -0.501,
    list: -1.001,
    is_stern_rounded_up: true,
  }

  expect vessel.safe_condition(at_limits) is not none
  expect vessel.safe_condition(nudged) is none
  expect vessel.safe_tilt(at_limits) == Tilt { trim: -0.5, list: -1 }
  expect vessel.safe_tilt(nudged) is none
}

test "a weight beyond the table has no condition" {
  expect vessel.condition(Load.at(999.999, 0, 0)) is none
  expect vessel.condition(Load.at(3_000.001, 0, 0)) is none
}

test "the ends of every range don't overflow" {
  resistance: Resistance = each(0.001, 10_000_000)
  position: Position = each(-1_000, 1_000)
  row = Row {
    weight: 0.001,
    draft: 1_000,
    balance_point: -position,
    moment_to_trim: resistance,
    moment_to_heel: resistance,
  }

  giant = Ship { ..vessel, hydrostatics: [row, Row { ..row, weight: 10_000_000 }] }
  expect giant.condition(Load.at(10_000_000, position, position))?.draft == 1_000

  // A caller can give any moment at all.
  moment = each(-Int.max_value(), Int.max_value())
  load = Load { kilograms: 10_000_000_000, forward_moment: moment, starboard_moment: moment }
  expect giant.condition(load) is some(condition)
    and (condition.bow_draft + condition.stern_draft - 2_000).abs() <= 0.001
}

test "a condition that a caller builds is judged, however large its figures are" {
  limits = Limits { ..vessel.limits, max_end_draft: 4, min_stern_draft: 3 }
  figure = each(Int.min_value(), Int.max_value())
  metres = Metres.units(figure)
  condition = Condition {
    weight: 2_000,
    draft: metres,
    bow_draft: metres,
    stern_draft: metres,
    trim: metres,
    list: Degrees.units(figure),
    is_stern_rounded_up: true,
  }

  broken: List<Breach> = if figure < 0 {
    [:shallow_stern, :trim_by_head, :list_to_port]
  } else {
    [:draft, :bow_draft, :stern_draft, :trim_by_stern, :list_to_starboard]
  }

  expect limits.breaches(condition) == broken
}
