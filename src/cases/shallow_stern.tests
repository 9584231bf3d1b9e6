// The stern may not be shallower than `min_stern_draft`.
import json
import server/scenarios
import ../command { expect_json_refusal, expect_output }
import ../job { Discharge, Start }
import ./jobs { pontoon, pour }

test "the stern's least draft changes the order" with scenarios {
  pours = [pour("3", 700, -15), pour("1", 400, 10)]
  var job = pontoon(min_stern_draft: 3.5, Start { weight: 3_500, forward: -1 }, pours)
  job.ballast = [Discharge { tank: "AP", weight: 300, forward: -15 }]
  expected = """
    Found an order for 2 pours and 1 discharge, within every limit after each.

    Step   Action  Where  Weight t  Forward m  Starboard m   Total t  Draft m  Bow m  Stern m  Trim m       List deg
    start                                                   3500.000    3.500  3.150    3.850  0.700 stern  0.000
    1      pour    1       400.000     10.000        0.000  3900.000    3.900  3.950    3.850  0.100 head   0.000
    2      pour    3       700.000    -15.000        0.000  4600.000    4.600  3.600    5.600  2.000 stern  0.000
    3      pump    AP      300.000    -15.000        0.000  4300.000    4.300  3.750    4.850  1.100 stern  0.000

    Hull stress isn't checked.
    Pumping during a pour isn't checked: finish each step before the next begins.

    """

  expect_output(job, "", exit_code: 0, expected)
}

test "she may start with her stern too shallow" with scenarios {
  pours = [pour("1", 400, 20), pour("3", 300, -20)]
  job = pontoon(min_stern_draft: 4.1, Start { weight: 3_000, forward: -2 }, pours)
  expected = """
    Found an order for 2 pours, within every limit after each.

    Step   Hold   Pour t  Forward m  Starboard m   Total t  Draft m  Bow m  Stern m  Trim m       List deg
    start                                         3000.000    3.000  2.400    3.600  1.200 stern  0.000
    1      3     300.000    -20.000        0.000  3300.000    3.300  2.100    4.500  2.400 stern  0.000
    2      1     400.000     20.000        0.000  3700.000    3.700  3.300    4.100  0.800 stern  0.000

    She starts outside her limits: draft 3.600 m at the stern (least 4.100)

    Hull stress isn't checked.

    """

  expect_output(job, "", exit_code: 0, expected)
}

test "a stern that starts under a millimetre too shallow is pointed out" with scenarios {
  pours = [pour("1", 200, 10.01), pour("3", 400, -10)]
  job = pontoon(min_stern_draft: 3, Start { weight: 3_000, forward: 0.001 }, pours)
  expected = """
    Found an order for 2 pours, within every limit after each.

    Step   Hold   Pour t  Forward m  Starboard m   Total t  Draft m  Bow m  Stern m  Trim m       List deg
    start                                         3000.000    3.000  3.001    3.000  0.001 head   0.000
    1      3     400.000    -10.000        0.000  3400.000    3.400  3.001    3.800  0.800 stern  0.000
    2      1     200.000     10.010        0.000  3600.000    3.600  3.401    3.800  0.399 stern  0.000

    She starts outside her limits: draft 2.999 m at the stern (least 3.000)

    Hull stress isn't checked.

    """

  expect_output(job, "", exit_code: 0, expected)
}

test "a discharge may leave her stern exactly at its least draft" with scenarios {
  pours = [pour("1", 200, 5), pour("2", 1_500, -1)]
  var job = pontoon(min_stern_draft: 2.95, Start { weight: 3_500, forward: -1 }, pours)
  job.ballast = [Discharge { tank: "H2", weight: 1_000, forward: 0, hold: "2" }]
  expected = """
    Found an order for 2 pours and 1 discharge, within every limit after each.

    Step   Action  Where  Weight t  Forward m  Starboard m   Total t  Draft m  Bow m  Stern m  Trim m       List deg
    start                                                   3500.000    3.500  3.150    3.850  0.700 stern  0.000
    1      pour    1       200.000      5.000        0.000  3700.000    3.700  3.450    3.950  0.500 stern  0.000
    2      pump    H2     1000.000      0.000        0.000  2700.000    2.700  2.450    2.950  0.500 stern  0.000
    3      pour    2      1500.000     -1.000        0.000  4200.000    4.200  3.800    4.600  0.800 stern  0.000

    Hull stress isn't checked.
    Pumping during a pour isn't checked: finish each step before the next begins.

    """

  expect_output(job, "", exit_code: 0, expected)
}

test "no order works if a discharge has to lift her stern too far" with scenarios {
  pours = [pour("1", 200, 5), pour("2", 1_500, -1)]
  var job = pontoon(min_stern_draft: 2.951, Start { weight: 3_500, forward: -1 }, pours)
  job.ballast = [Discharge { tank: "H2", weight: 1_000, forward: 0, hold: "2" }]
  expected = """
    Proved that no order works: every order breaks a limit, leaves the table or wets the cargo.
    This is not a plan. The furthest attempt made 1 of 3 steps:

    Step   Action  Where  Weight t  Forward m  Starboard m   Total t  Draft m  Bow m  Stern m  Trim m       List deg
    start                                                   3500.000    3.500  3.150    3.850  0.700 stern  0.000
    1      pour    1       200.000      5.000        0.000  3700.000    3.700  3.450    3.950  0.500 stern  0.000

    Still to do:

    Count  Action  Where  Weight t  Forward m  Starboard m  If it came next
    1      pour    2      1500.000     -1.000        0.000  hold still has ballast
    1      pump    H2     1000.000      0.000        0.000  draft 2.950 m at the stern (least 2.951)

    """

  expect_output(job, "", exit_code: 1, expected)
}

test "a ship that ends with her stern too shallow is told so, before her trim" with scenarios {
  pours = [pour("1", 400, 20)]
  job = pontoon(min_stern_draft: 3, Start { weight: 3_000, forward: 0 }, pours)
  expected = """
    Proved that no order works: whatever the order, the last pour leaves her outside her limits.
      draft 2.600 m at the stern (least 3.000); trim 1.600 m by the head (limit 1.000)

    """

  expect_output(job, "", exit_code: 1, expected)
}

test "a stern can be both too deep and too shallow" with scenarios {
  pours = [pour("3", 500, -10)]
  var job = pontoon(min_stern_draft: 5, Start { weight: 3_000, forward: -2 }, pours)
  job.ship.limits.max_end_draft = 4.5
  expected = """
    Proved that no order works: whatever the order, the last pour leaves her outside her limits.
      draft 4.600 m at the stern (limit 4.500); draft 4.600 m at the stern (least 5.000)

    """

  expect_output(job, "", exit_code: 1, expected)
}

test "a least draft below zero is refused" with scenarios {
  pours = [pour("3", 500, -10)]
  job = pontoon(min_stern_draft: 0.001, Start { weight: 3_000, forward: -2 }, pours)
  message = `"ship.limits.min_stern_draft": must be 0 to 1000`
  expect_json_refusal(json.encode(job).replace("0.001", "-0.001"), message)
}
