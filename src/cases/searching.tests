// The searches find an order, rule out every one, or give up and suggest what to do.
import server/scenarios
import ../command { expect_output }
import ../examples
import ../job { Start }
import ../ship { Limits }
import ./jobs { plain_coaster, pour }

test "a few tries are enough to plan five different pours" with scenarios {
  var job = plain_coaster()
  job.ship.limits = Limits {
    max_draft: 7.35,
    max_trim_by_head: 0.5,
    max_trim_by_stern: 2,
    max_list: 3,
  }

  job.start = Start { weight: 2_500, forward: -0.5 }
  job.pours = [
    pour("2", 1_000, 3),
    pour("3", 200, -22),
    pour("1", 700, 24),
    pour("3", 600, -22),
    pour("2", 600, 3),
  ]
  expected = """
    Found an order for 5 pours, within every limit after each.

    Step   Hold    Pour t  Forward m  Starboard m   Total t  Draft m  Bow m  Stern m  Trim m       List deg
    start                                          2500.000    2.563  2.255    2.871  0.616 stern  0.000
    1      2     1000.000      3.000        0.000  3500.000    3.488  3.389    3.587  0.198 stern  0.000
    2      3      600.000    -22.000        0.000  4100.000    4.038  3.062    5.014  1.953 stern  0.000
    3      1      700.000     24.000        0.000  4800.000    4.650  4.830    4.471  0.359 head   0.000
    4      3      200.000    -22.000        0.000  5000.000    4.825  4.745    4.906  0.161 stern  0.000
    5      2      600.000      3.000        0.000  5600.000    5.350  5.433    5.268  0.166 head   0.000

    Hull stress isn't checked.

    """

  expect_output(job, "--max-tries 40", exit_code: 0, expected)
}

// A change to what the swaps draw, or to how they weigh an excess, is likely to change this order.
test "the swaps find this order for the wing tanks" with scenarios {
  job = examples.wing_tanks()
  expected = """
    Found an order for 28 pours and 7 discharges, within every limit after each.

    Step   Action  Where      Weight t  Forward m  Starboard m    Total t  Draft m   Bow m  Stern m  Trim m       List deg
    start                                                       32000.000    5.520   4.921    6.120  1.200 stern  0.000
    1      pour    3          2660.000     31.800        0.000  34660.000    5.946   5.758    6.134  0.377 stern  0.000
    2      pour    7          1880.000    -71.300        0.000  36540.000    6.247   5.191    7.303  2.113 stern  0.000
    3      pour    3          1960.000     29.500        0.000  38500.000    6.560   5.785    7.336  1.551 stern  0.000
    4      pour    1          1810.000     78.200        0.000  40310.000    6.849   6.852    6.847  0.005 head   0.000
    5      pour    6          2700.000    -42.000        0.000  43010.000    7.276   6.549    8.003  1.454 stern  0.000
    6      pour    6          1840.000    -42.100        0.000  44850.000    7.567   6.358    8.776  2.419 stern  0.000
    7      pour    2          2160.000     56.800        0.000  47010.000    7.908   7.360    8.456  1.097 stern  0.000
    8      pour    2          1890.000     50.500        0.000  48900.000    8.207   8.161    8.252  0.091 stern  0.000
    9      pour    5          2680.000    -21.800        0.000  51580.000    8.624   8.217    9.031  0.815 stern  0.000
    10     pump    Hold 4     7500.000      4.000        0.000  44080.000    7.445   6.997    7.894  0.898 stern  0.000
    11     pour    4          1970.000      5.900        0.000  46050.000    7.756   7.333    8.180  0.848 stern  0.000
    12     pour    5          2380.000    -24.100        0.000  48430.000    8.132   7.341    8.924  1.584 stern  0.000
    13     pour    3          1970.000     29.100        0.000  50400.000    8.442   7.943    8.941  0.999 stern  0.000
    14     pour    4          2510.000      0.800        0.000  52910.000    8.829   8.322    9.335  1.014 stern  0.000
    15     pour    2          2220.000     54.100        0.000  55130.000    9.171   9.302    9.039  0.263 head   0.000
    16     pour    7          2520.000    -71.600        0.000  57650.000    9.559   8.715   10.402  1.687 stern  0.000
    17     pour    1          2480.000     74.900        0.000  60130.000    9.940  10.076    9.805  0.271 head   0.000
    18     pump    Fwd S      2050.000     48.500        8.000  58080.000    9.625   9.240   10.010  0.771 stern  3.566 port
    19     pour    5          2400.000    -21.300        0.000  60480.000    9.993   9.344   10.642  1.298 stern  3.562 port
    20     pump    Aft P      2650.000    -45.300       -8.000  57830.000    9.586   9.567    9.605  0.039 stern  1.044 starboard
    21     pour    6          2370.000    -43.800        0.000  60200.000    9.951   9.384   10.517  1.133 stern  1.044 starboard
    22     pour    2          1970.000     51.900        0.000  62170.000   10.248  10.229   10.268  0.039 stern  1.039 starboard
    23     pump    Fore peak  2000.000    103.000        0.000  60170.000    9.946   8.837   11.056  2.219 stern  1.044 starboard
    24     pump    Aft peak   1100.000   -102.000        0.000  59070.000    9.777   9.252   10.302  1.051 stern  1.044 starboard
    25     pump    Aft S      2650.000    -45.300        8.000  56420.000    9.369   9.489    9.250  0.239 head   3.566 port
    26     pour    7          2440.000    -71.500        0.000  58860.000    9.745   8.933   10.557  1.625 stern  3.566 port
    27     pour    4          1990.000      7.300        0.000  60850.000   10.049   9.325   10.773  1.449 stern  3.559 port
    28     pour    1          2210.000     78.500        0.000  63060.000   10.383  10.574   10.191  0.384 head   3.542 port
    29     pour    7          2390.000    -69.100        0.000  65450.000   10.743  10.122   11.365  1.244 stern  3.524 port
    30     pour    1          2060.000     74.600        0.000  67510.000   11.055  11.232   10.877  0.355 head   3.508 port
    31     pump    Fwd P      2050.000     48.500       -8.000  65460.000   10.745  10.397   11.093  0.696 stern  0.000
    32     pour    6          1990.000    -47.800        0.000  67450.000   11.045  10.252   11.838  1.587 stern  0.000
    33     pour    3          2220.000     28.500        0.000  69670.000   11.381  10.942   11.819  0.878 stern  0.000
    34     pour    5          1880.000    -18.500        0.000  71550.000   11.658  11.081   12.236  1.156 stern  0.000
    35     pour    4          2270.000      5.100        0.000  73820.000   11.992  11.511   12.473  0.962 stern  0.000

    Hull stress isn't checked.
    Pumping during a pour isn't checked: finish each step before the next begins.

    """

  expect_output(job, "--max-tries 100000", exit_code: 0, expected)
}

test "the pours that are left are counted" with scenarios {
  var job = plain_coaster()
  job.ship.limits.max_trim_by_head = 0.3
  job.ship.limits.max_trim_by_stern = 1.8
  expected = """
    Proved that no order works: every order breaks a limit on the way.
    This is not a plan. The furthest attempt made 2 of 6 pours:

    Step   Hold   Pour t  Forward m  Starboard m   Total t  Draft m  Bow m  Stern m  Trim m       List deg
    start                                         2400.000    2.470  1.610    3.331  1.722 stern  0.000
    1      2     900.000      3.000        0.000  3300.000    3.303  2.672    3.934  1.262 stern  0.000
    2      2     900.000      3.000        0.000  4200.000    4.125  3.723    4.528  0.805 stern  0.000

    Still to pour:

    Count  Hold   Pour t  Forward m  Starboard m  If it came next
    2      1     700.000     24.000        0.000  trim 1.423 m by the head (limit 0.300)
    2      3     800.000    -22.000        0.000  trim 2.821 m by the stern (limit 1.800)

    """

  expect_output(job, "", exit_code: 1, expected)
}

test "giving up part of the way shows the furthest attempt" with scenarios {
  job = examples.coaster()
  expected = """
    Gave up searching. An order may still exist. Split the pours that are left, or allow more tries.
    This is not a plan. The furthest attempt made 2 of 6 pours:

    Step   Hold   Pour t  Forward m  Starboard m   Total t  Draft m  Bow m  Stern m  Trim m       List deg
    start                                         2400.000    2.470  1.610    3.331  1.722 stern  0.000
    1      2     900.000      3.000        0.300  3300.000    3.303  2.672    3.934  1.262 stern  2.456 starboard
    2      2     900.000      3.000       -0.300  4200.000    4.125  3.723    4.528  0.805 stern  0.000

    Still to pour:

    Count  Hold   Pour t  Forward m  Starboard m  If it came next
    2      1     700.000     24.000        0.000  trim 1.423 m by the head (limit 1.000)
    2      3     800.000    -22.000        0.000  trim 2.821 m by the stern (limit 2.500)

    """

  expect_output(job, "--max-tries 8", exit_code: 3, expected)
}

test "giving up with no ballast suggests splitting the pours" with scenarios {
  job = examples.tight_berth()
  expected = """
    Gave up searching. An order may still exist. Split the pours that are left, or allow more tries.
    This is not a plan. The furthest attempt made 0 of 30 pours:

    Step   Hold  Pour t  Forward m  Starboard m    Total t  Draft m  Bow m  Stern m  Trim m       List deg
    start                                        20000.000    3.550  2.356    4.745  2.390 stern  0.000

    She starts outside her limits: draft 4.744 m at the stern (least 4.780); trim 2.390 m by the stern (limit 2.230)

    Still to pour:

    Count  Hold    Pour t  Forward m  Starboard m  If it came next
    1      1     2290.000     76.000        0.000  draft 4.110 m at the stern (least 4.780)
    1      1     2300.000     76.000        0.000  draft 4.107 m at the stern (least 4.780)
    1      1     2730.000     76.000        0.000  draft 3.991 m at the stern (least 4.780)
    1      1     2590.000     76.000        0.000  draft 4.028 m at the stern (least 4.780)
    1      2     2030.000     53.000        0.000  draft 4.480 m at the stern (least 4.780)
    1      2     2490.000     53.000        0.000  draft 4.422 m at the stern (least 4.780)
    1      2     1830.000     53.000        0.000  draft 4.506 m at the stern (least 4.780)
    1      2     2220.000     53.000        0.000  draft 4.456 m at the stern (least 4.780)
    1      3     2550.000     30.000        0.000  within limits
    1      3     3140.000     30.000        0.000  within limits
    1      3     2350.000     30.000        0.000  within limits
    1      4     2790.000      4.000        0.000  trim 2.497 m by the stern (limit 2.230)
    1      4     2820.000      4.000        0.000  trim 2.498 m by the stern (limit 2.230)
    1      4     2990.000      4.000        0.000  trim 2.504 m by the stern (limit 2.230)
    1      5     1550.000    -21.000        0.000  trim 2.950 m by the stern (limit 2.230)
    1      5     1230.000    -21.000        0.000  trim 2.835 m by the stern (limit 2.230)
    1      5     1480.000    -21.000        0.000  trim 2.925 m by the stern (limit 2.230)
    1      5     1110.000    -21.000        0.000  trim 2.792 m by the stern (limit 2.230)
    1      5     1300.000    -21.000        0.000  trim 2.860 m by the stern (limit 2.230)
    1      5     1530.000    -21.000        0.000  trim 2.942 m by the stern (limit 2.230)
    1      6     1370.000    -45.000        0.000  trim 3.309 m by the stern (limit 2.230)
    1      6     1520.000    -45.000        0.000  trim 3.409 m by the stern (limit 2.230)
    1      6     1670.000    -45.000        0.000  trim 3.508 m by the stern (limit 2.230)
    1      6     1530.000    -45.000        0.000  trim 3.415 m by the stern (limit 2.230)
    1      6     1160.000    -45.000        0.000  trim 3.169 m by the stern (limit 2.230)
    1      6     1320.000    -45.000        0.000  trim 3.276 m by the stern (limit 2.230)
    1      7     1720.000    -71.000        0.000  trim 4.116 m by the stern (limit 2.230)
    1      7     2360.000    -71.000        0.000  trim 4.748 m by the stern (limit 2.230)
    1      7     1980.000    -71.000        0.000  trim 4.374 m by the stern (limit 2.230)
    1      7     2250.000    -71.000        0.000  trim 4.640 m by the stern (limit 2.230)

    """

  expect_output(job, "--max-tries 0", exit_code: 3, expected)
}

test "giving up on wing tanks suggests splitting the steps" with scenarios {
  job = examples.wing_tanks()
  expected = """
    Gave up searching. An order may still exist. Split the steps that are left, or allow more tries.
    This is not a plan. The furthest attempt made 0 of 35 steps:

    Step   Action  Where  Weight t  Forward m  Starboard m    Total t  Draft m  Bow m  Stern m  Trim m       List deg
    start                                                   32000.000    5.520  4.921    6.120  1.200 stern  0.000

    Still to do:

    Count  Action  Where      Weight t  Forward m  Starboard m  If it came next
    1      pour    1          2480.000     74.900        0.000  draft 5.489 m at the stern (least 6.000); trim 0.856 m by the head (limit 0.500)
    1      pour    1          1810.000     78.200        0.000  draft 5.621 m at the stern (least 6.000)
    1      pour    1          2210.000     78.500        0.000  draft 5.509 m at the stern (least 6.000); trim 0.730 m by the head (limit 0.500)
    1      pour    1          2060.000     74.600        0.000  draft 5.598 m at the stern (least 6.000); trim 0.503 m by the head (limit 0.500)
    1      pour    2          2160.000     56.800        0.000  draft 5.805 m at the stern (least 6.000)
    1      pour    2          1890.000     50.500        0.000  draft 5.915 m at the stern (least 6.000)
    1      pour    2          1970.000     51.900        0.000  draft 5.890 m at the stern (least 6.000)
    1      pour    2          2220.000     54.100        0.000  draft 5.832 m at the stern (least 6.000)
    1      pour    3          1970.000     29.100        0.000  within limits
    1      pour    3          2660.000     31.800        0.000  within limits
    1      pour    3          1960.000     29.500        0.000  within limits
    1      pour    3          2220.000     28.500        0.000  within limits
    1      pour    4          1990.000      7.300        0.000  hold still has ballast
    1      pour    4          2270.000      5.100        0.000  hold still has ballast
    1      pour    4          1970.000      5.900        0.000  hold still has ballast
    1      pour    4          2510.000      0.800        0.000  hold still has ballast
    1      pour    5          2400.000    -21.300        0.000  within limits
    1      pour    5          2380.000    -24.100        0.000  within limits
    1      pour    5          1880.000    -18.500        0.000  within limits
    1      pour    5          2680.000    -21.800        0.000  within limits
    1      pour    6          1990.000    -47.800        0.000  within limits
    1      pour    6          2370.000    -43.800        0.000  trim 2.624 m by the stern (limit 2.500)
    1      pour    6          2700.000    -42.000        0.000  trim 2.761 m by the stern (limit 2.500)
    1      pour    6          1840.000    -42.100        0.000  within limits
    1      pour    7          2440.000    -71.500        0.000  trim 3.479 m by the stern (limit 2.500)
    1      pour    7          2520.000    -71.600        0.000  trim 3.556 m by the stern (limit 2.500)
    1      pour    7          1880.000    -71.300        0.000  trim 2.956 m by the stern (limit 2.500)
    1      pour    7          2390.000    -69.100        0.000  trim 3.364 m by the stern (limit 2.500)
    1      pump    Fore peak  2000.000    103.000        0.000  trim 3.571 m by the stern (limit 2.500)
    1      pump    Hold 4     7500.000      4.000        0.000  draft 4.759 m at the stern (least 6.000)
    1      pump    Aft peak   1100.000   -102.000        0.000  draft 5.215 m at the stern (least 6.000)
    1      pump    Fwd P      2050.000     48.500       -8.000  within limits
    1      pump    Fwd S      2050.000     48.500        8.000  within limits
    1      pump    Aft P      2650.000    -45.300       -8.000  draft 4.848 m at the stern (least 6.000); list 4.524 deg to starboard (limit 4.000)
    1      pump    Aft S      2650.000    -45.300        8.000  draft 4.848 m at the stern (least 6.000); list 4.524 deg to port (limit 4.000)

    """

  expect_output(job, "--max-tries 0", exit_code: 3, expected)
}

test "giving up on a fore peak that's too big suggests splitting the steps" with scenarios {
  var job = examples.in_ballast()
  job.ballast[0].weight = 3_500
  job.ballast[6].weight = 2_200
  expected = """
    Gave up searching. An order may still exist. Split the steps that are left, or allow more tries.
    This is not a plan. The furthest attempt made 0 of 35 steps:

    Step   Action  Where  Weight t  Forward m  Starboard m    Total t  Draft m  Bow m  Stern m  Trim m       List deg
    start                                                   32000.000    5.520  4.921    6.120  1.200 stern  0.000

    Still to do:

    Count  Action  Where      Weight t  Forward m  Starboard m  If it came next
    1      pour    1          2480.000     74.900       -0.500  draft 5.489 m at the stern (least 6.000); trim 0.856 m by the head (limit 0.500)
    1      pour    1          1810.000     78.200       -0.900  draft 5.621 m at the stern (least 6.000)
    1      pour    1          2210.000     78.500        0.800  draft 5.509 m at the stern (least 6.000); trim 0.730 m by the head (limit 0.500)
    1      pour    1          2060.000     74.600        0.500  draft 5.598 m at the stern (least 6.000); trim 0.503 m by the head (limit 0.500)
    1      pour    2          2160.000     56.800       -0.200  draft 5.805 m at the stern (least 6.000)
    1      pour    2          1890.000     50.500        0.600  draft 5.915 m at the stern (least 6.000)
    1      pour    2          1970.000     51.900       -0.900  draft 5.890 m at the stern (least 6.000)
    1      pour    2          2220.000     54.100        0.200  draft 5.832 m at the stern (least 6.000)
    1      pour    3          1970.000     29.100        0.300  within limits
    1      pour    3          2660.000     31.800       -1.000  list 0.566 deg to port (limit 0.500)
    1      pour    3          1960.000     29.500       -0.100  within limits
    1      pour    3          2220.000     28.500        0.700  within limits
    1      pour    4          1990.000      7.300       -0.100  hold still has ballast
    1      pour    4          2270.000      5.100        0.000  hold still has ballast
    1      pour    4          1970.000      5.900       -0.700  hold still has ballast
    1      pour    4          2510.000      0.800       -0.400  hold still has ballast
    1      pour    5          2400.000    -21.300       -0.400  within limits
    1      pour    5          2380.000    -24.100       -0.200  within limits
    1      pour    5          1880.000    -18.500        0.400  within limits
    1      pour    5          2680.000    -21.800       -0.900  list 0.514 deg to port (limit 0.500)
    1      pour    6          1990.000    -47.800        0.900  within limits
    1      pour    6          2370.000    -43.800       -0.500  trim 2.624 m by the stern (limit 2.500)
    1      pour    6          2700.000    -42.000        0.700  trim 2.761 m by the stern (limit 2.500)
    1      pour    6          1840.000    -42.100        0.900  within limits
    1      pour    7          2440.000    -71.500       -0.500  trim 3.479 m by the stern (limit 2.500)
    1      pour    7          2520.000    -71.600        0.800  trim 3.556 m by the stern (limit 2.500)
    1      pour    7          1880.000    -71.300        0.900  trim 2.956 m by the stern (limit 2.500)
    1      pour    7          2390.000    -69.100       -0.700  trim 3.364 m by the stern (limit 2.500)
    1      pump    Fore peak  3500.000    103.000        0.000  trim 5.377 m by the stern (limit 2.500)
    1      pump    DB 1       1500.000     72.000        0.000  within limits
    1      pump    DB 2       2600.000     35.000        0.000  within limits
    1      pump    Hold 4     7500.000      4.000        0.000  draft 4.759 m at the stern (least 6.000)
    1      pump    DB 3       2600.000    -28.000        0.000  draft 5.149 m at the stern (least 6.000)
    1      pump    DB 4       2700.000    -62.000        0.000  draft 4.545 m at the stern (least 6.000); trim 1.078 m by the head (limit 0.500)
    1      pump    Aft peak   2200.000   -102.000        0.000  draft 4.301 m at the stern (least 6.000); trim 1.731 m by the head (limit 0.500)

    """

  expect_output(job, "--max-tries 0", exit_code: 3, expected)
}
