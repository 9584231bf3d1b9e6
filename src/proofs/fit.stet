// Why a pour that's called too big fits nowhere.
part of fit

// An order would have to make the pour first, or else take her from within her limits to within
// them.
pub proof fn no_order_has(job: Job, pour: Pour, order: [Action]) {
  require job.pours.has(pour), never_fits(job, pour)
  claim not job.is_solved_by(order)

  job.ballast_wets_first_pour(pour)
  if job.is_solved_by(order) {
    if order.find(:pour(pour)) is some(i) {
      prove order[..i + 1] == order[..i] + [Action.pour(pour)]
      prove not job.wets_cargo(order[..i], :pour(pour))
      job.weight_is_bounded(order, i)
      job.weight_is_bounded(order, i + 1)
      if i > 0 {
        miss_is_unsafe(
          job.ship,
          pour,
          job.kilograms(order[..i]),
          job.forward_moment(order[..i]),
          job.starboard_moment(order[..i]),
        )
      }
    }
  }
}

proof fn misses_beyond_table(ship: Ship, pour: Pour, at: Int) {
  spec rows = ship.hydrostatics

  claim if at < rows[0].weight.units or at + pour.weight.units > rows[rows.size - 1].weight.units {
    misses_at(ship, pour, at)
  }

  prove every row in rows { rows[0].weight <= row.weight <= rows[rows.size - 1].weight }
}

proof fn miss_is_unsafe(vessel: Ship, pour: Pour, kilograms: Int, forward: Int, starboard: Int) {
  spec weight = pour.weight.units

  require misses_at(vessel, pour, kilograms), ship.is_safe(vessel, kilograms, forward, starboard)

  claim not ship.is_safe(
    vessel,
    kilograms + weight,
    forward + weight * pour.forward.units,
    starboard + weight * pour.starboard.units,
  )

  prove every before: Reading {
    every after: Reading {
      if before.divisor >= 1
          and after.divisor >= 1
          and swings_too_far(vessel.limits, pour, kilograms, before, after)
          and ship.keeps_limits(vessel.limits, before, kilograms, forward, starboard) {
        not ship.keeps_limits(
          vessel.limits,
          after,
          kilograms + weight,
          forward + weight * pour.forward.units,
          starboard + weight * pour.starboard.units,
        )
      }
    }
  }
}

spec fn exact_room(limits: Limits, reading: Reading, kilograms: Int, side: Side) -> Int {
  match side {
    :head => kilograms * reading.balance_point
      + 100 * limits.max_trim_by_head.units * reading.moment_to_trim
    :stern => -kilograms * reading.balance_point
      + 100 * limits.max_trim_by_stern.units * reading.moment_to_trim
    :port | :starboard => limits.max_list.units * reading.moment_to_heel
  }
}

// How far the pour takes her past one side's limit from the opposite one, as a moment that's
// multiplied by both divisors.
spec fn excess(limits: Limits, pour: Pour, swing: Swing, side: Side) -> Int {
  moment_towards(pour.load(), side) * swing.before.divisor * swing.after.divisor
    - exact_room(limits, swing.before, swing.kilograms, opposite(side)) * swing.after.divisor
    - exact_room(limits, swing.after, swing.kilograms + pour.weight.units, side)
      * swing.before.divisor
}

// The code's four sides say the same as the claims' one rule.
proof fn sides_are_all(limits: Limits, pour: Pour, swing: Swing) {
  claim swings_too_far(limits, pour, swing.kilograms, swing.before, swing.after)
    == (excess(limits, pour, swing, :head) > 0
      or excess(limits, pour, swing, :stern) > 0
      or excess(limits, pour, swing, :port) > 0
      or excess(limits, pour, swing, :starboard) > 0)
}

spec fn has_no_more_room(ship: Ship, kilograms: Int, side: Side, most: Int) -> Bool {
  opaque
  every reading: Reading {
    if hydrostatics.is_reading(reading, ship.hydrostatics, kilograms) {
      exact_room(ship.limits, reading, kilograms, side) <= most * reading.divisor
    }
  }
}

spec fn is_band_of(ship: Ship, band: Band) -> Bool {
  every side: Side {
    every at in band.from..=band.to { has_no_more_room(ship, at, side, band.rooms[Int(side)]) }
  }
}

spec fn are_joined(bands: [Band]) -> Bool {
  every i in 1..bands.size { bands[i].from == bands[i - 1].to }
}

pub spec fn is_survey_of(job: Job, survey: Survey) -> Bool {
  are_bands_of(job.ship, survey.bands)
    and survey.lightest.units == job.start.weight.units - job.ballast_kilograms()
    and survey.heaviest.units == job.start.weight.units + job.cargo_kilograms()
    and every hold: Text {
      survey.wet_at_start.has(hold) == any water in job.ballast { water.hold == hold }
    }
}

spec fn are_bands_of(ship: Ship, bands: [Band]) -> Bool {
  not bands.is_empty()
    and bands[0].from == ship.hydrostatics[0].weight.units
    and are_joined(bands)
    and bands.all(band => is_band_of(ship, band))
}

spec fn row_room(limits: Limits, row: Row, kilograms: Int, side: Side) -> Int {
  exact_room(limits, row.reading(), kilograms, side)
}

// Her room is a straight line in the weight, and another in the table's values, so it's greatest at
// a corner.
proof fn room_between_rows(ship: Ship, first: Size, last: Size, at: Int, side: Side, most: Int) {
  spec rows = ship.hydrostatics

  require first < last < rows.size, rows[first].weight.units <= at <= rows[last].weight.units
  require every i in first..=last {
    row_room(ship.limits, rows[i], rows[first].weight.units, side) <= most
      and row_room(ship.limits, rows[i], rows[last].weight.units, side) <= most
  }

  claim has_no_more_room(ship, at, side, most)

  prove every i in first..=last { row_room(ship.limits, rows[i], at, side) <= most }
  prove every i in 1..rows.size {
    every reading: Reading {
      if rows[i - 1].weight.units <= at <= rows[i].weight.units
          and hydrostatics.is_on_line(reading, rows[i - 1], rows[i], at) {
        exact_room(ship.limits, reading, at, side) <= most * reading.divisor
      }
    }
  } by {
    room_on_line(ship.limits, rows[i - 1], rows[i], reading, at, side, most)
  }
}

proof fn room_on_line(
  limits: Limits,
  below: Row,
  above: Row,
  reading: Reading,
  at: Int,
  side: Side,
  most: Int,
) {
  require below.weight.units <= at <= above.weight.units,
    hydrostatics.is_on_line(reading, below, above, at)
  require at == above.weight.units or row_room(limits, below, at, side) <= most
  require at == below.weight.units or row_room(limits, above, at, side) <= most
  claim exact_room(limits, reading, at, side) <= most * reading.divisor

  prove exact_room(limits, reading, at, side)
    == (above.weight.units - at) * row_room(limits, below, at, side)
      + (at - below.weight.units) * row_room(limits, above, at, side)
}

proof fn misses_without_room(
  ship: Ship,
  pour: Pour,
  at: Int,
  side: Side,
  most_before: Int,
  most_after: Int,
) {
  require has_no_more_room(ship, at, opposite(side), most_before)
  require has_no_more_room(ship, at + pour.weight.units, side, most_after)
  require moment_towards(pour.load(), side) > most_before + most_after
  claim misses_at(ship, pour, at)

  prove every before: Reading {
    every after: Reading {
      if hydrostatics.is_reading(before, ship.hydrostatics, at)
          and hydrostatics.is_reading(after, ship.hydrostatics, at + pour.weight.units) {
        swings_too_far(ship.limits, pour, at, before, after)
      }
    }
  } by {
    rooms_add_up(
      exact_room(ship.limits, before, at, opposite(side)),
      exact_room(ship.limits, after, at + pour.weight.units, side),
      before.divisor,
      after.divisor,
      most_before,
      most_after,
      moment_towards(pour.load(), side),
    )
    sides_are_all(ship.limits, pour, Swing { kilograms: at, before, after })
  }
}

proof fn rooms_add_up(
  before: Int,
  after: Int,
  first: Int,
  second: Int,
  most_before: Int,
  most_after: Int,
  moment: Int,
) {
  require first >= 1, second >= 1, before <= most_before * first, after <= most_after * second
  require moment > most_before + most_after
  claim moment * first * second - before * second - after * first > 0
}

spec fn Stretch.has_swing(self, pour: Pour, kilograms: Int, swing: Swing) -> Bool {
  swing.kilograms == kilograms
    and hydrostatics.is_on_line(swing.before, @before.below, @before.above, kilograms)
    and hydrostatics.is_on_line(
      swing.after,
      @after.below,
      @after.above,
      kilograms + pour.weight.units,
    )
}

spec fn bend_of(low: Swing, high: Swing, side: Side) -> Int {
  buoyancy_sign(side) * (
    (high.before.balance_point - low.before.balance_point) * low.after.divisor
      - (high.after.balance_point - low.after.balance_point) * low.before.divisor
  )
}

// Along a stretch the excess is a parabola, so it's positive wherever both ends clear its sag.
proof fn overshoots_between(
  stretch: Stretch,
  limits: Limits,
  pour: Pour,
  side: Side,
  low: Swing,
  high: Swing,
) {
  spec from = low.kilograms
  spec to = high.kilograms
  spec sag = max(bend_of(low, high, side), 0) * (to - from)

  require stretch.has_swing(pour, from, low), stretch.has_swing(pour, to, high)
  require excess(limits, pour, low, side) > sag, excess(limits, pour, high, side) > sag

  claim every swing: Swing {
    if from <= swing.kilograms <= to and stretch.has_swing(pour, swing.kilograms, swing) {
      swings_too_far(limits, pour, swing.kilograms, swing.before, swing.after)
    }
  } by {
    excess_is_parabola(stretch, limits, pour, side, low, swing, high)
    parabola_stays_positive(
      excess(limits, pour, low, side),
      excess(limits, pour, swing, side),
      excess(limits, pour, high, side),
      bend_of(low, high, side),
      swing.kilograms - from,
      to - swing.kilograms,
    )
    sides_are_all(limits, pour, swing)
  }
}

proof fn excess_is_parabola(
  stretch: Stretch,
  limits: Limits,
  pour: Pour,
  side: Side,
  low: Swing,
  swing: Swing,
  high: Swing,
) {
  spec past = swing.kilograms - low.kilograms
  spec rest = high.kilograms - swing.kilograms

  require stretch.has_swing(pour, low.kilograms, low), stretch.has_swing(pour, high.kilograms, high)
  require stretch.has_swing(pour, swing.kilograms, swing)

  claim excess(limits, pour, swing, side) * (past + rest)
      == excess(limits, pour, low, side) * rest
        + excess(limits, pour, high, side) * past
        - bend_of(low, high, side) * past * rest by {
    cases side
  }

  claim if past == 0 { swing == low }
}

proof fn parabola_stays_positive(
  low: Int,
  middle: Int,
  high: Int,
  bend: Int,
  past: Int,
  rest: Int,
) {
  spec sag = max(bend, 0) * (past + rest)

  require past >= 0, rest >= 0, low > sag, high > sag
  require middle * (past + rest) == low * rest + high * past - bend * past * rest
  require if past == 0 { middle == low }

  claim middle > 0
}
