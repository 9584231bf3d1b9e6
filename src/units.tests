test "each quantity takes the ends of its range, and nothing beyond them" {
  expect Weight.of(0.001) is not none and Weight.of(10_000_000) is not none
  expect Weight.of(0) is none and Weight.of(10_000_000.001) is none

  expect Resistance.of(0.001) is not none and Resistance.of(10_000_000) is not none
  expect Resistance.of(0) is none and Resistance.of(10_000_000.001) is none

  expect Position.of(-1_000) is not none and Position.of(1_000) is not none
  expect Position.of(-1_000.001) is none and Position.of(1_000.001) is none

  expect Length.of(0) is not none and Length.of(1_000) is not none
  expect Length.of(-0.001) is none and Length.of(1_000.001) is none

  expect Heel.of(0) is not none and Heel.of(90) is not none
  expect Heel.of(-0.001) is none and Heel.of(90.001) is none
}
