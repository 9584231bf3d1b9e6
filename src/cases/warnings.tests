// A plan ends with what isn't checked.
import server/scenarios
import ../command { expect_output }
import ../job { Start }
import ./jobs { flooded_coaster, pontoon, pour }

test "even an empty plan says that hull stress isn't checked" with scenarios {
  job = pontoon(4, Start { weight: 3_500, forward: -1 }, [])
  expected = """
    Found an order for 0 pours, within every limit after each.

    Step   Hold  Pour t  Forward m  Starboard m   Total t  Draft m  Bow m  Stern m  Trim m       List deg
    start                                        3500.000    3.500  3.150    3.850  0.700 stern  0.000

    She starts outside her limits: draft 3.850 m at the stern (least 4.000)

    Hull stress isn't checked.

    """

  expect_output(job, "", exit_code: 0, expected)
}

test "a plan with ballast says what isn't checked, and dry holds may differ in case"
    with scenarios {
  job = flooded_coaster("3", [pour("a", 700, 24), pour("A", 2_100, 3), pour("3", 900, -22)])
  expected = """
    Found an order for 3 pours and 2 discharges, within every limit after each.

    Step   Action  Where  Weight t  Forward m  Starboard m   Total t  Draft m  Bow m  Stern m  Trim m       List deg
    start                                                   3600.000    3.580  2.555    4.606  2.052 stern  0.000
    1      pump    H3      800.000    -22.000        0.000  2800.000    2.840  3.078    2.603  0.475 head   0.000
    2      pour    3       900.000    -22.000        0.000  3700.000    3.673  2.503    4.843  2.341 stern  0.000
    3      pour    a       700.000     24.000        0.000  4400.000    4.300  4.312    4.289  0.023 head   0.000
    4      pump    FP      400.000     36.000        0.000  4000.000    3.950  2.969    4.932  1.963 stern  0.000
    5      pour    A      2100.000      3.000        0.000  6100.000    5.783  5.479    6.087  0.608 stern  0.000

    Hull stress isn't checked.
    Pumping during a pour isn't checked: finish each step before the next begins.

    """

  expect_output(job, "", exit_code: 0, expected)
}
