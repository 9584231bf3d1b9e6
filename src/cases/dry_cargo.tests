// No cargo goes into a hold that has ballast, even by a slip in the hold's name.
import server/scenarios
import ../command { expect_output, expect_refusal }
import ../examples
import ../job { Discharge, Start }
import ../ship { Limits }
import ./jobs { flooded_coaster, plain_coaster, pour }

test "a hold is pumped out before its cargo goes in" with scenarios {
  job = flooded_coaster("3", [pour("1", 700, 24), pour("2", 2_100, 3), pour("3", 900, -22)])
  expected = """
    Found an order for 3 pours and 2 discharges, within every limit after each.

    Step   Action  Where  Weight t  Forward m  Starboard m   Total t  Draft m  Bow m  Stern m  Trim m       List deg
    start                                                   3600.000    3.580  2.555    4.606  2.052 stern  0.000
    1      pump    H3      800.000    -22.000        0.000  2800.000    2.840  3.078    2.603  0.475 head   0.000
    2      pour    3       900.000    -22.000        0.000  3700.000    3.673  2.503    4.843  2.341 stern  0.000
    3      pour    1       700.000     24.000        0.000  4400.000    4.300  4.312    4.289  0.023 head   0.000
    4      pump    FP      400.000     36.000        0.000  4000.000    3.950  2.969    4.932  1.963 stern  0.000
    5      pour    2      2100.000      3.000        0.000  6100.000    5.783  5.479    6.087  0.608 stern  0.000

    Hull stress isn't checked.
    Pumping during a pour isn't checked: finish each step before the next begins.

    """

  expect_output(job, "", exit_code: 0, expected)
}

test "a hold that's pumped out in two equal stages waits for both" with scenarios {
  var job = plain_coaster()
  job.ship.limits = Limits {
    max_draft: 7.35,
    max_trim_by_head: 0.5,
    max_trim_by_stern: 2,
    max_list: 3,
  }

  job.start = Start { weight: 3_800, forward: -2.2 }
  job.pours = [pour("1", 400, 24), pour("3", 400, -22)]
  half = Discharge { tank: "H3", weight: 400, forward: -22, hold: "3" }
  job.ballast = [half, half, Discharge { tank: "FP", weight: 300, forward: 36 }]
  expected = """
    Found an order for 2 pours and 3 discharges, within every limit after each.

    Step   Action  Where  Weight t  Forward m  Starboard m   Total t  Draft m  Bow m  Stern m  Trim m       List deg
    start                                                   3800.000    3.765  2.972    4.559  1.587 stern  0.000
    1      pump    H3      400.000    -22.000        0.000  3400.000    3.395  3.205    3.586  0.382 stern  0.000
    2      pump    FP      300.000     36.000        0.000  3100.000    3.118  2.141    4.095  1.954 stern  0.000
    3      pump    H3      400.000    -22.000        0.000  2700.000    2.748  2.414    3.082  0.668 stern  0.000
    4      pour    3       400.000    -22.000        0.000  3100.000    3.118  2.141    4.095  1.954 stern  0.000
    5      pour    1       400.000     24.000        0.000  3500.000    3.488  3.213    3.763  0.551 stern  0.000

    Hull stress isn't checked.
    Pumping during a pour isn't checked: finish each step before the next begins.

    """

  expect_output(job, "", exit_code: 0, expected)
}

test "no order works if the only one would wet the cargo" with scenarios {
  var job = plain_coaster()
  job.ship.limits = Limits {
    max_draft: 7.2,
    max_trim_by_head: 0.5,
    max_trim_by_stern: 2,
    max_list: 3,
  }

  job.start = Start { weight: 3_500, forward: -1.6 }
  job.pours = [pour("1", 600, 24), pour("2", 2_500, 3), pour("3", 700, -22)]
  job.ballast = [
    Discharge { tank: "H1", weight: 700, forward: 24, hold: "1" },
    Discharge { tank: "AP", weight: 400, forward: -35 },
  ]
  expected = """
    Proved that no order works: every order breaks a limit, leaves the table or wets the cargo.
    This is not a plan. The furthest attempt made 3 of 5 steps:

    Step   Action  Where  Weight t  Forward m  Starboard m   Total t  Draft m  Bow m  Stern m  Trim m       List deg
    start                                                   3500.000    3.488  2.872    4.104  1.233 stern  0.000
    1      pour    2      2500.000      3.000        0.000  6000.000    5.700  5.774    5.627  0.148 head   0.000
    2      pour    3       700.000    -22.000        0.000  6700.000    6.278  5.614    6.942  1.329 stern  0.000
    3      pump    AP      400.000    -35.000        0.000  6300.000    5.948  5.983    5.913  0.070 head   0.000

    Still to do:

    Count  Action  Where  Weight t  Forward m  Starboard m  If it came next
    1      pour    1       600.000     24.000        0.000  hold still has ballast
    1      pump    H1      700.000     24.000        0.000  trim 2.071 m by the stern (limit 2.000)

    """

  expect_output(job, "", exit_code: 1, expected)
}

test "ballast in a hold that no pour names is refused" with scenarios {
  job = flooded_coaster("No. 3", [pour("1", 700, 24), pour("2", 2_100, 3), pour("3", 900, -22)])
  message = `the ballast in tank "H3" is in hold "No. 3", which no pour names`
  expect_refusal(job, message)
}

test "a stray space after the name of a hold with ballast is refused" with scenarios {
  var job = examples.in_ballast()
  job.pours[14].hold = "4 "
  expect_refusal(
    job,
    `hold "4" has ballast, but a pour names hold "4 ", which differs only in spaces or capitals`,
  )
}

test "a slip in capitals, an inner space and a no-break space at once is refused" with scenarios {
  slip = "no3\u{a0}"
  pours = [pour("1", 700, 24), pour("2", 2_100, 3), pour("No 3", 450, -22), pour(slip, 450, -22)]
  expect_refusal(
    flooded_coaster("No 3", pours),
    "hold \"No 3\" has ballast, but a pour names hold \"{slip}\", which differs only in spaces or capitals",
  )
}
