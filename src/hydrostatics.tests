const rows: Table = [
  Row { weight: 1_000, draft: 2, balance_point: 1, moment_to_trim: 10, moment_to_heel: 100 },
  Row { weight: 2_000, draft: 4, balance_point: -1, moment_to_trim: 20, moment_to_heel: 60 },
  Row { weight: 5_000, draft: 5, balance_point: -2, moment_to_trim: 50, moment_to_heel: 90 },
]

// Returns the draft, the balance point and the two moments, in whole thousandths.
fn values_at(weight: Tonnes) -> List<Int> {
  reading = look_up(rows, weight) else panic("the weight is in the table")
  [reading.draft, reading.balance_point, reading.moment_to_trim, reading.moment_to_heel].map(
    value => Int(value / reading.divisor)
  )
}

test "a row's own weight gives that row" {
  expect values_at(1_000) == [2_000, 1_000, 10_000, 100_000]
  expect values_at(2_000) == [4_000, -1_000, 20_000, 60_000]
  expect values_at(5_000) == [5_000, -2_000, 50_000, 90_000]
}

test "a weight between two rows is interpolated" {
  expect values_at(1_250) == [2_500, 500, 12_500, 90_000]
  expect values_at(3_500) == [4_500, -1_500, 35_000, 75_000]
}

test "a third of the way between two rows isn't rounded" {
  reading = look_up(rows, 3_000) else panic("the weight is in the table")
  expect reading.draft * 3 == reading.divisor * 13_000
}

test "a weight beyond the table is refused, even by a kilogram" {
  expect look_up(rows, 999.999) is none
  expect look_up(rows, 5_000.001) is none
}

test "a table needs two rows, rising weights and drafts that don't fall" {
  expect Table.of([rows[0]]) is none
  expect Table.of([rows[1], rows[0]]) is none
  expect Table.of([rows[0], rows[0]]) is none
  expect Table.of([rows[0], Row { ..rows[1], draft: 1.999 }]) is none
}
