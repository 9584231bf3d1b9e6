// A job with a mistake in a field or a weight is refused.
import server/scenarios
import ../command { expect_json_refusal, expect_refusal }
import ../examples
import ../job { Discharge }

test "a field that's misspelled on just one pour is refused" with scenarios {
  input = examples.coaster_json().replace(`"starboard": 0.3`, `"starbord": 0.3`)
  message = `"pours[2]": line 15: starbord isn't allowed here. Did you mean starboard?`
  expect_json_refusal(input, message)
}

test "a start that's a kilogram below the table is refused" with scenarios {
  var job = examples.coaster()
  job.start.weight = 1_999.999
  expect_refusal(
    job,
    "the starting weight of 1999.999 t is beyond the hydrostatic table, which runs from 2000.000 t to 8000.000 t",
  )
}

test "two discharges that add up to her starting weight are refused" with scenarios {
  var job = examples.coaster()
  job.ballast = List.filled(2, Discharge { tank: "DB", weight: 1_200, forward: 0 })
  expect_refusal(
    job,
    "the ballast adds up to 2400.000 t, but has to be less than the starting weight of 2400.000 t",
  )
}
