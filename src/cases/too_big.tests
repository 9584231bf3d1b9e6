// A pour that fits nowhere is named, and one that fits somewhere is planned.
import server/scenarios
import ../command { expect_output }
import ../examples
import ../hydrostatics { Row }
import ../job { Discharge, Start }
import ../ship { Limits }
import ./jobs { plain_coaster, pontoon, pour }

test "one pour that's too big is named, among too many to search" with scenarios {
  var job = examples.bulk_carrier()
  job.pours = [
    pour("1", 6_500, 77),
    pour("1", 2_060, 74.6, 0.5),
    pour("2", 980, 56.8, -0.2),
    pour("2", 1_180, 56.8, -0.2),
    pour("2", 1_890, 50.5, 0.6),
    pour("2", 880, 51.9, -0.9),
    pour("2", 1_090, 51.9, -0.9),
    pour("2", 2_220, 54.1, 0.2),
    pour("3", 880, 29.1, 0.3),
    pour("3", 1_090, 29.1, 0.3),
    pour("3", 2_660, 31.8, -1.0),
    pour("3", 880, 29.5, -0.1),
    pour("3", 1_080, 29.5, -0.1),
    pour("3", 2_220, 28.5, 0.7),
    pour("4", 890, 7.3, -0.1),
    pour("4", 1_100, 7.3, -0.1),
    pour("4", 2_270, 5.1),
    pour("4", 880, 5.9, -0.7),
    pour("4", 1_090, 5.9, -0.7),
    pour("4", 2_510, 0.8, -0.4),
    pour("5", 1_100, -21.3, -0.4),
    pour("5", 1_300, -21.3, -0.4),
    pour("5", 2_380, -24.1, -0.2),
    pour("5", 840, -18.5, 0.4),
    pour("5", 1_040, -18.5, 0.4),
    pour("5", 2_680, -21.8, -0.9),
    pour("6", 890, -47.8, 0.9),
    pour("6", 1_100, -47.8, 0.9),
    pour("6", 2_370, -43.8, -0.5),
    pour("6", 1_250, -42.0, 0.7),
    pour("6", 1_450, -42.0, 0.7),
    pour("6", 1_840, -42.1, 0.9),
    pour("7", 1_120, -71.5, -0.5),
    pour("7", 1_320, -71.5, -0.5),
    pour("7", 2_520, -71.6, 0.8),
    pour("7", 840, -71.3, 0.9),
    pour("7", 1_040, -71.3, 0.9),
    pour("7", 2_390, -69.1, -0.7),
  ]
  expected = """
    Proved that no order works: each pour below is too big to fit anywhere, and needs splitting.

    Count  Hold    Pour t  Forward m  Starboard m
    1      1     6500.000     77.000        0.000

    """

  expect_output(job, "", exit_code: 1, expected)
}

test "pours that are too big for her list are counted, with no tries at all" with scenarios {
  var job = plain_coaster()
  job.pours = [
    pour("1", 700, 24),
    pour("2", 450, 3, 2.5),
    pour("2", 900, 3, -2.5),
    pour("2", 450, 3, 2.5),
    pour("1", 700, 24),
    pour("3", 800, -22),
    pour("3", 800, -22),
  ]
  expected = """
    Proved that no order works: each pour below is too big to fit anywhere, and needs splitting.

    Count  Hold   Pour t  Forward m  Starboard m
    2      2     450.000      3.000        2.500
    1      2     900.000      3.000       -2.500

    """

  expect_output(job, "--max-tries 0", exit_code: 1, expected)
}

test "with ballast, a pour that's too big is shown in the same form" with scenarios {
  var job = plain_coaster()
  job.ship.limits = Limits {
    max_draft: 7.35,
    max_trim_by_head: 1,
    max_trim_by_stern: 2.5,
    max_list: 3,
  }

  job.start = Start { weight: 2_900, forward: -1.6 }
  job.pours = [pour("1", 1_400, 24), pour("2", 1_500, 3), pour("3", 1_300, -22)]
  job.ballast = [
    Discharge { tank: "FP", weight: 300, forward: 36 },
    Discharge { tank: "AP", weight: 200, forward: -35 },
  ]
  expected = """
    Proved that no order works: each pour below is too big to fit anywhere, and needs splitting.

    Count  Hold    Pour t  Forward m  Starboard m
    1      1     1400.000     24.000        0.000

    """

  expect_output(job, "--max-tries 0", exit_code: 1, expected)
}

test "with a null least draft, a pour heavier than the table's span is too big" with scenarios {
  pours = [pour("2", 2_500, 0)]
  var job = pontoon(min_stern_draft: none, Start { weight: 3_000, forward: 0 }, pours)
  job.ship.hydrostatics[1] = Row { ..job.ship.hydrostatics[0], weight: 4_000, draft: 4 }
  job.ballast = [Discharge { tank: "DB", weight: 2_000, forward: 0 }]
  expected = """
    Proved that no order works: each pour below is too big to fit anywhere, and needs splitting.

    Count  Hold    Pour t  Forward m  Starboard m
    1      2     2500.000      0.000        0.000

    """

  expect_output(job, "", exit_code: 1, expected)
}

test "a pour that only fits first is planned" with scenarios {
  var job = plain_coaster()
  job.ship.limits.max_trim_by_head = 0.5
  job.ship.limits.max_trim_by_stern = 1.5
  job.start = Start { weight: 2_400, forward: -9 }
  job.pours = [pour("2", 900, 1), pour("1", 1_000, 24)]
  expected = """
    Found an order for 2 pours, within every limit after each.

    Step   Hold    Pour t  Forward m  Starboard m   Total t  Draft m  Bow m  Stern m  Trim m       List deg
    start                                          2400.000    2.470  0.585    4.356  3.772 stern  0.000
    1      1     1000.000     24.000        0.000  3400.000    3.395  3.344    3.447  0.104 stern  0.000
    2      2      900.000      1.000        0.000  4300.000    4.213  4.233    4.193  0.041 head   0.000

    She starts outside her limits: trim 3.772 m by the stern (limit 1.500)

    Hull stress isn't checked.

    """

  expect_output(job, "", exit_code: 0, expected)
}

test "a pour that only fits while her ballast is aboard is planned" with scenarios {
  var job = plain_coaster()
  job.ship.hydrostatics = [
    Row { weight: 1_000, draft: 2, balance_point: 0, moment_to_trim: 10, moment_to_heel: 100 },
    Row { weight: 3_000, draft: 6, balance_point: 0, moment_to_trim: 30, moment_to_heel: 100 },
  ]
  job.ship.limits = Limits { max_draft: 6, max_trim_by_head: 1, max_trim_by_stern: 1, max_list: 1 }
  job.start = Start { weight: 2_000, forward: 0 }
  job.pours = [pour("3", 100, -20), pour("1", 100, 40), pour("3", 100, -20)]
  job.ballast = [Discharge { tank: "DB", weight: 900, forward: 0 }]
  expected = """
    Found an order for 3 pours and 1 discharge, within every limit after each.

    Step   Action  Where  Weight t  Forward m  Starboard m   Total t  Draft m  Bow m  Stern m  Trim m       List deg
    start                                                   2000.000    4.000  4.000    4.000  0.000        0.000
    1      pour    3       100.000    -20.000        0.000  2100.000    4.200  3.724    4.677  0.953 stern  0.000
    2      pour    1       100.000     40.000        0.000  2200.000    4.400  4.855    3.946  0.910 head   0.000
    3      pour    3       100.000    -20.000        0.000  2300.000    4.600  4.600    4.600  0.000        0.000
    4      pump    DB      900.000      0.000        0.000  1400.000    2.800  2.800    2.800  0.000        0.000

    Hull stress isn't checked.
    Pumping during a pour isn't checked: finish each step before the next begins.

    """

  expect_output(job, "", exit_code: 0, expected)
}
