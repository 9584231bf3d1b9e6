// A ship's hydrostatic table, and exact interpolation between its rows.
import ./units { Length, Position, Resistance, Tonnes, Weight }

pub data Row {
  weight: Weight,  // The displacement, which is the total weight of the ship and all that's in her.
  draft: Length,
  balance_point: Position,     // The longitudinal centre of buoyancy, or LCB.
  moment_to_trim: Resistance,  // By one centimetre, also known as MCT or MTC.
  moment_to_heel: Resistance,  // By one degree.
}

// A draft that falls as the weight rises can only be a slip, which could hide an overloaded ship.
pub type Table = List<Row>
  where it.size >= 2, "needs at least two rows",
    every i in 1..it.size { it[i - 1].weight < it[i].weight },
    "must be in order of rising weight, with no weight repeated",
    every i in 1..it.size { it[i - 1].draft <= it[i].draft },
    "has a draft that falls as the weight rises"

// The table's values at one weight. A value between two rows seldom has an exact decimal, so each
// is a fraction: the field, divided by `divisor`, is the value in thousandths.
pub data Reading {
  draft: i128,
  balance_point: i128,
  moment_to_trim: i128,
  moment_to_heel: i128,
  divisor: i128,
}

internal fn Row.reading(self) -> Reading {
  Reading {
    draft: @draft.units,
    balance_point: @balance_point.units,
    moment_to_trim: @moment_to_trim.units,
    moment_to_heel: @moment_to_heel.units,
    divisor: 1,
  }
}

pub fn covers(rows: Table, weight: Tonnes) -> Bool {
  rows[0].weight <= weight <= rows[rows.size - 1].weight
}

// Says that `reading` comes from the two rows around `kilograms`. A row's own weight has the same
// values from either side of it, so this picks one side.
pub spec fn is_reading(reading: Reading, rows: [Row], kilograms: Int) -> Bool {
  any i in 1..rows.size {
    rows[i - 1].weight.units <= kilograms <= rows[i].weight.units
      and (i == 1 or kilograms != rows[i - 1].weight.units)
      and is_on_line(reading, rows[i - 1], rows[i], kilograms)
  }
}

// Says that `reading` is on the straight line between two rows, at `kilograms`.
internal spec fn is_on_line(reading: Reading, below: Row, above: Row, kilograms: Int) -> Bool {
  span = above.weight.units - below.weight.units
  past = kilograms - below.weight.units
  reading.divisor == span
    and reading.draft == along(below.draft.units, above.draft.units, past, span)
    and reading.balance_point
      == along(below.balance_point.units, above.balance_point.units, past, span)
    and reading.moment_to_trim
      == along(below.moment_to_trim.units, above.moment_to_trim.units, past, span)
    and reading.moment_to_heel
      == along(below.moment_to_heel.units, above.moment_to_heel.units, past, span)
}

// The value that's `past / span` of the way from `from` to `to`, times `span`.
spec fn along(from: Int, to: Int, past: Int, span: Int) -> Int { from * span + (to - from) * past }

// Returns none for a weight beyond the table.
pub fn look_up(rows: Table, weight: Tonnes) -> Reading? {
  claim (result is none) == (weight < rows[0].weight or weight > rows[rows.size - 1].weight)
  claim if result is some(reading) { is_reading(reading, rows, weight.units) }
  claim every reading: Reading {
    if is_reading(reading, rows, weight.units) { result == reading }
  }

  if not covers(rows, weight) { return none }
  segment_at(rows, weight.units).reading_at(weight.units)
}

// Two rows that are next to each other in a table.
internal data Segment { below: Row, above: Row }

// The rows that give the readings at `kilograms`, and from there up to the upper one's weight.
internal fn segment_at(rows: Table, kilograms: Int) -> Segment {
  require rows[0].weight.units <= kilograms <= rows[rows.size - 1].weight.units
  claim result.below.weight.units <= kilograms <= result.above.weight.units
  claim result.below.weight < result.above.weight
  claim every at in kilograms..=result.above.weight.units {
    every reading: Reading {
      is_reading(reading, rows, at) == is_on_line(reading, result.below, result.above, at)
    }
  }

  above = max(rows.partition_point(row => row.weight.units < kilograms), 1)
  prove every i in 1..above { rows[i].weight.units < kilograms }
  Segment { below: rows[above - 1], above: rows[above] }
}

// Each row counts for more, the further the weight is from the other one.
internal fn Segment.reading_at(self, kilograms: Int) -> Reading {
  require @below.weight.units <= kilograms <= @above.weight.units
  claim is_on_line(result, @below, @above, kilograms)

  lower = i128(@above.weight.units - kilograms)
  upper = i128(kilograms - @below.weight.units)
  Reading {
    draft: lower * @below.draft.units + upper * @above.draft.units,
    balance_point: lower * @below.balance_point.units + upper * @above.balance_point.units,
    moment_to_trim: lower * @below.moment_to_trim.units + upper * @above.moment_to_trim.units,
    moment_to_heel: lower * @below.moment_to_heel.units + upper * @above.moment_to_heel.units,
    divisor: lower + upper,
  }
}
