// Neither end may be deeper than `max_end_draft`.
import server/scenarios
import ../command { expect_output }
import ../job { Start }
import ./jobs { plain_coaster, pour }

test "the berth's limit changes the order" with scenarios {
  var job = plain_coaster()
  job.ship.limits.max_end_draft = 6.8
  expected = """
    Found an order for 6 pours, within every limit after each.

    Step   Hold   Pour t  Forward m  Starboard m   Total t  Draft m  Bow m  Stern m  Trim m       List deg
    start                                         2400.000    2.470  1.610    3.331  1.722 stern  0.000
    1      1     700.000     24.000        0.000  3100.000    3.118  3.509    2.727  0.782 head   0.000
    2      3     800.000    -22.000        0.000  3900.000    3.858  3.013    4.703  1.690 stern  0.000
    3      1     700.000     24.000        0.000  4600.000    4.475  4.788    4.163  0.625 head   0.000
    4      3     800.000    -22.000        0.000  5400.000    5.175  4.479    5.872  1.394 stern  0.000
    5      2     900.000      3.000        0.000  6300.000    5.948  5.549    6.347  0.798 stern  0.000
    6      2     900.000      3.000        0.000  7200.000    6.690  6.593    6.788  0.195 stern  0.000

    Hull stress isn't checked.

    """

  expect_output(job, "", exit_code: 0, expected)
}

test "an end that's exactly at the berth's limit is within it" with scenarios {
  var job = plain_coaster()
  job.ship.limits.max_end_draft = 5.542
  job.start = Start { weight: 4_800, forward: -1.5 }
  job.pours = [pour("2", 502, 3)]
  expected = """
    Found an order for 1 pour, within every limit after each.

    Step   Hold   Pour t  Forward m  Starboard m   Total t  Draft m  Bow m  Stern m  Trim m       List deg
    start                                         4800.000    4.650  4.041    5.260  1.219 stern  0.000
    1      2     502.000      3.000        0.000  5302.000    5.090  4.637    5.542  0.905 stern  0.000

    Hull stress isn't checked.

    """

  expect_output(job, "", exit_code: 0, expected)
}

test "a ship that ends too deep for the berth is told so, bow first" with scenarios {
  var job = plain_coaster()
  job.ship.limits.max_end_draft = 6.5
  job.pours[2].starboard = 0.3
  job.pours[3].starboard = -0.3
  expected = """
    Proved that no order works: whatever the order, the last pour leaves her outside her limits.
      draft 6.593 m at the bow (limit 6.500); draft 6.788 m at the stern (limit 6.500)

    """

  expect_output(job, "", exit_code: 1, expected)
}
