// Discharges are steps too, and keep her within her table and her limits.
import server/scenarios
import ../command { expect_output }
import ../job { Discharge, Start }
import ../ship { Limits }
import ./jobs { plain_coaster, pour }

test "both peak tanks are pumped out among the pours" with scenarios {
  var job = plain_coaster()
  job.ship.limits = Limits {
    max_draft: 7.2,
    max_trim_by_head: 0.5,
    max_trim_by_stern: 2.5,
    max_list: 3,
  }

  job.start = Start { weight: 3_000, forward: -0.3 }
  job.pours = [
    pour("1", 600, 24),
    pour("2", 2_800, 3),
    pour("3", 1_000, -22),
    pour("3", 1_000, -22),
  ]
  job.ballast = [
    Discharge { tank: "FP", weight: 400, forward: 36 },
    Discharge { tank: "AP", weight: 200, forward: -35 },
  ]
  expected = """
    Found an order for 4 pours and 2 discharges, within every limit after each.

    Step   Action  Where  Weight t  Forward m  Starboard m   Total t  Draft m  Bow m  Stern m  Trim m       List deg
    start                                                   3000.000    3.025  2.739    3.312  0.574 stern  0.000
    1      pump    AP      200.000    -35.000        0.000  2800.000    2.840  3.079    2.602  0.478 head   0.000
    2      pump    FP      400.000     36.000        0.000  2400.000    2.470  1.617    3.324  1.707 stern  0.000
    3      pour    2      2800.000      3.000        0.000  5200.000    5.000  4.887    5.114  0.228 stern  0.000
    4      pour    3      1000.000    -22.000        0.000  6200.000    5.865  4.632    7.099  2.467 stern  0.000
    5      pour    1       600.000     24.000        0.000  6800.000    6.360  6.038    6.683  0.645 stern  0.000
    6      pour    3      1000.000    -22.000        0.000  7800.000    7.185  5.949    8.422  2.474 stern  0.000

    Hull stress isn't checked.
    Pumping during a pour isn't checked: finish each step before the next begins.

    """

  expect_output(job, "", exit_code: 0, expected)
}

test "a ship that ends outside her limits without her ballast is told so" with scenarios {
  var job = plain_coaster()
  job.ship.limits = Limits {
    max_draft: 7.35,
    max_trim_by_head: 0,
    max_trim_by_stern: 1.5,
    max_list: 3,
  }

  job.start = Start { weight: 3_000, forward: -2.7 }
  job.pours = [pour("1", 800, 24), pour("1", 800, 24), pour("2", 2_900, 3), pour("3", 800, -22)]
  job.ballast = [
    Discharge { tank: "FP", weight: 300, forward: 36 },
    Discharge { tank: "AP", weight: 300, forward: -35, starboard: 2 },
  ]
  expected = """
    Proved that no order works: whatever the order, the last step leaves her outside her limits.
      trim 2.582 m by the head (limit 0.000); list 3.837 deg to port (limit 3.000)

    """

  expect_output(job, "", exit_code: 1, expected)
}

test "a step that would leave the table is explained by its weight" with scenarios {
  var job = plain_coaster()
  job.ship.limits = Limits {
    max_draft: 7.2,
    max_trim_by_head: 0.5,
    max_trim_by_stern: 2.5,
    max_list: 3,
  }

  job.start = Start { weight: 4_500, forward: -0.2 }
  job.pours = [pour("1", 1_000, 24), pour("2", 2_400, 3), pour("3", 900, -22), pour("3", 900, -22)]
  job.ballast = [
    Discharge { tank: "FP", weight: 500, forward: 36 },
    Discharge { tank: "AP", weight: 400, forward: -35 },
    Discharge { tank: "H2", weight: 1_200, forward: 3, hold: "2" },
  ]
  expected = """
    Proved that no order works: every order breaks a limit, leaves the table or wets the cargo.
    This is not a plan. The furthest attempt made 5 of 7 steps:

    Step   Action  Where  Weight t  Forward m  Starboard m   Total t  Draft m  Bow m  Stern m  Trim m       List deg
    start                                                   4500.000    4.388  4.148    4.628  0.480 stern  0.000
    1      pump    H2     1200.000      3.000        0.000  3300.000    3.303  2.758    3.848  1.090 stern  0.000
    2      pour    2      2400.000      3.000        0.000  5700.000    5.438  5.527    5.349  0.179 head   0.000
    3      pour    3       900.000    -22.000        0.000  6600.000    6.195  5.315    7.076  1.761 stern  0.000
    4      pump    AP      400.000    -35.000        0.000  6200.000    5.865  5.685    6.046  0.362 stern  0.000
    5      pour    3       900.000    -22.000        0.000  7100.000    6.608  5.531    7.685  2.154 stern  0.000

    Still to do:

    Count  Action  Where  Weight t  Forward m  Starboard m  If it came next
    1      pour    1      1000.000     24.000        0.000  weight 8100.000 t is beyond the table
    1      pump    FP      500.000     36.000        0.000  trim 4.350 m by the stern (limit 2.500)

    """

  expect_output(job, "", exit_code: 1, expected)
}
