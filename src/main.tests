// These tests run the real main on a simulated machine.
import server/scenarios { CommandResult, run_command, write_file }
import ./command { refused, with_tool }
import ./examples

// The coaster, in a berth that's deep enough to need no limit.
fn deep_berth_json() -> Text {
  examples.coaster_json().replace(` "max_end_draft": 6.8,`, "")
}

// Runs that job as it is, from a file.
fn run_unchanged(options: Str = "") -> CommandResult {
  write_file("job.json", deep_berth_json())
  run_command("{options} job.json")
}

// Runs that job from standard input, with one piece of its text changed wherever it appears.
fn run_changed(from: Str, to: Str) -> CommandResult {
  expect deep_berth_json().contains(from)
  run_command("-", input: deep_berth_json().replace(from, to))
}

test "with no limit for the berth, the ends are shown and the order ignores them" with scenarios {
  with_tool(() => {
    expect run_unchanged() == CommandResult {
      stdout: """
        Found an order for 6 pours, within every limit after each.

        Step   Hold   Pour t  Forward m  Starboard m   Total t  Draft m  Bow m  Stern m  Trim m       List deg
        start                                         2400.000    2.470  1.610    3.331  1.722 stern  0.000
        1      1     700.000     24.000        0.000  3100.000    3.118  3.509    2.727  0.782 head   0.000
        2      3     800.000    -22.000        0.000  3900.000    3.858  3.013    4.703  1.690 stern  0.000
        3      2     900.000      3.000        0.300  4800.000    4.650  4.085    5.216  1.131 stern  2.157 starboard
        4      2     900.000      3.000       -0.300  5700.000    5.438  5.149    5.727  0.579 stern  0.000
        5      3     800.000    -22.000        0.000  6500.000    6.113  4.976    7.250  2.274 stern  0.000
        6      1     700.000     24.000        0.000  7200.000    6.690  6.593    6.788  0.195 stern  0.000

        Hull stress isn't checked.

        """,
    }
  })
}

test "the example is planned with her ends off the bottom" with scenarios {
  with_tool(() => {
    expect run_command("-", input: examples.coaster_json()) == CommandResult {
      stdout: """
        Found an order for 6 pours, within every limit after each.

        Step   Hold   Pour t  Forward m  Starboard m   Total t  Draft m  Bow m  Stern m  Trim m       List deg
        start                                         2400.000    2.470  1.610    3.331  1.722 stern  0.000
        1      1     700.000     24.000        0.000  3100.000    3.118  3.509    2.727  0.782 head   0.000
        2      3     800.000    -22.000        0.000  3900.000    3.858  3.013    4.703  1.690 stern  0.000
        3      1     700.000     24.000        0.000  4600.000    4.475  4.788    4.163  0.625 head   0.000
        4      3     800.000    -22.000        0.000  5400.000    5.175  4.479    5.872  1.394 stern  0.000
        5      2     900.000      3.000        0.300  6300.000    5.948  5.549    6.347  0.798 stern  1.935 starboard
        6      2     900.000      3.000       -0.300  7200.000    6.690  6.593    6.788  0.195 stern  0.000

        Hull stress isn't checked.

        """,
    }
  })
}

test "an end that's too deep is named after the mean draft and before the trim" with scenarios {
  with_tool(() => {
    limits =
      `"max_draft": 6.6, "max_end_draft": 6.5, "max_trim_by_head": 1, "max_trim_by_stern": 0.1`
    result =
      run_changed(`"max_draft": 6.8, "max_trim_by_head": 1.0, "max_trim_by_stern": 2.5`, limits)
    expect result.exit_code == 1
    expect result.stdout.lines()[1].trim().split_text("; ").list() == [
      "draft 6.690 m (limit 6.600)",
      "draft 6.593 m at the bow (limit 6.500)",
      "draft 6.788 m at the stern (limit 6.500)",
      "trim 0.195 m by the stern (limit 0.100)",
    ]
  })
}

test "the limit for the berth has the range of a draft, or is null" with scenarios {
  with_tool(() => {
    expect run_changed("6.8,", `6.8, "max_end_draft": ` + each("-0.001,", "1000.001,"))
      == refused(`"ship.limits.max_end_draft": must be 0 to 1000`)
    expect run_changed("6.8,", `6.8, "max_end_draft": ` + each("1000,", "null,")) == run_unchanged()
  })
}

test "the stern's least draft has the range of a draft, or is null" with scenarios {
  with_tool(() => {
    expect run_changed("6.8,", `6.8, "min_stern_draft": ` + each("-0.001,", "1000.001,"))
      == refused(`"ship.limits.min_stern_draft": must be 0 to 1000`)
    expect run_changed("6.8,", `6.8, "min_stern_draft": ` + each("0,", "null,")) == run_unchanged()
    expect run_changed("6.8,", `6.8, "min_stern_draft": 1000,`).exit_code == 1
  })
}

test "a stern that's under a millimetre too shallow is named, and rounded down" with scenarios {
  with_tool(() => {
    // Her stern starts just short of 3.331 m, has to rise to 2.727 m, and ends just short
    // of 6.788 m.
    result = run_changed("6.8,", `6.8, "min_stern_draft": 3.331,`)
    expect result.exit_code == 1 and result.stdout.contains("1.610    3.331  1.722 stern")
    expect result.stdout.contains(
      "\nShe starts outside her limits: draft 3.330 m at the stern (least 3.331)\n"
    )

    expect run_changed("6.8,", `6.8, "min_stern_draft": 6.788,`) == CommandResult {
      exit_code: 1,
      stdout: """
        Proved that no order works: whatever the order, the last pour leaves her outside her limits.
          draft 6.787 m at the stern (least 6.788)

        """,
    }
  })
}

test "a start outside the limits is pointed out" with scenarios {
  with_tool(() => {
    result = run_changed(`"max_trim_by_stern": 2.5`, `"max_trim_by_stern": 1.7`)
    expect result.exit_code == 0
    expect result.stdout.ends_with(
      "\nShe starts outside her limits: trim 1.722 m by the stern (limit 1.700)\n\nHull stress isn't checked.\n"
    )
  })
}

test "a cargo that ends outside the limits names each one" with scenarios {
  with_tool(() => {
    expect run_changed(`"weight": 700`, `"weight": 1000`) == CommandResult {
      exit_code: 1,
      stdout: """
        Proved that no order works: whatever the order, the last pour leaves her outside her limits.
          draft 7.185 m (limit 6.800); trim 1.469 m by the head (limit 1.000)

        """,
    }

    expect run_changed("-0.3", "-0.9").stdout.ends_with("list 3.591 deg to port (limit 3.000)\n")
  })
}

test "ruling out every order and giving up are told apart" with scenarios {
  with_tool(() => {
    expect run_changed(`"max_list": 3.0`, `"max_list": 1`) == CommandResult {
      exit_code: 1,
      stdout: """
        Proved that no order works: every order breaks a limit on the way.
        This is not a plan. The furthest attempt made 4 of 6 pours:

        Step   Hold   Pour t  Forward m  Starboard m   Total t  Draft m  Bow m  Stern m  Trim m       List deg
        start                                         2400.000    2.470  1.610    3.331  1.722 stern  0.000
        1      1     700.000     24.000        0.000  3100.000    3.118  3.509    2.727  0.782 head   0.000
        2      3     800.000    -22.000        0.000  3900.000    3.858  3.013    4.703  1.690 stern  0.000
        3      1     700.000     24.000        0.000  4600.000    4.475  4.788    4.163  0.625 head   0.000
        4      3     800.000    -22.000        0.000  5400.000    5.175  4.479    5.872  1.394 stern  0.000

        Still to pour:

        Count  Hold   Pour t  Forward m  Starboard m  If it came next
        1      2     900.000      3.000        0.300  list 1.935 deg to starboard (limit 1.000)
        1      2     900.000      3.000       -0.300  list 1.935 deg to port (limit 1.000)

        """,
    }

    expect run_unchanged("--max-tries 8") == CommandResult {
      exit_code: 3,
      stdout: """
        Gave up searching. An order may still exist. Split the pours that are left, or allow more tries.
        This is not a plan. The furthest attempt made 2 of 6 pours:

        Step   Hold   Pour t  Forward m  Starboard m   Total t  Draft m  Bow m  Stern m  Trim m       List deg
        start                                         2400.000    2.470  1.610    3.331  1.722 stern  0.000
        1      2     900.000      3.000        0.300  3300.000    3.303  2.672    3.934  1.262 stern  2.456 starboard
        2      2     900.000      3.000       -0.300  4200.000    4.125  3.723    4.528  0.805 stern  0.000

        Still to pour:

        Count  Hold   Pour t  Forward m  Starboard m  If it came next
        2      1     700.000     24.000        0.000  trim 1.423 m by the head (limit 1.000)
        2      3     800.000    -22.000        0.000  trim 2.821 m by the stern (limit 2.500)

        """,
    }
  })
}

test "a search that gives up on the way marks the pours that could come next" with scenarios {
  with_tool(() => {
    result = run_unchanged("--max-tries 0")
    expect result.exit_code == 3
    expect result.stdout.contains("\n2      1     700.000     24.000        0.000  within limits\n")
  })
}

test "a weight beyond the table is refused" with scenarios {
  with_tool(() => {
    beyond = "is beyond the hydrostatic table, which runs from 2000.000 t to 8000.000 t"
    expect run_changed("2400", "1000") == refused("the starting weight of 1000.000 t {beyond}")
    expect run_changed("700", "1700") == refused("the loaded weight of 9200.000 t {beyond}")
  })
}

test "a mistake in the job is refused, with its place" with scenarios {
  with_tool(() => {
    expect run_command("missing.json") == refused(`"missing.json": no such file or folder`)
    expect run_changed("starboard", "starbord")
      == refused(`"pours[2]": line 15: starbord isn't allowed here. Did you mean starboard?`)
    expect run_changed("4000", "7000")
      == refused(`"ship.hydrostatics": must be in order of rising weight, with no weight repeated`)
    expect run_changed("700", "-700")
      == refused(`"pours[0].weight": must be more than 0 and at most 10000000`)
    expect run_changed(`: 24}`, `: 24.0001}`)
      == refused(`"pours[0].forward": must have at most 3 digits after the point`)
  })
}

test "a repeated field or a falling draft is refused" with scenarios {
  with_tool(() => {
    expect run_changed(`"max_list": 3.0`, `"max_list": 3.0, "max_list": 30`)
      == refused(`"ship.limits.max_list": appears twice`)
    expect run_changed("5.70", "3.70")
      == refused(`"ship.hydrostatics": has a draft that falls as the weight rises`)
  })
}

fn run_with_ballast(discharges: Str) -> CommandResult {
  run_changed(`"pours":`, `"ballast": [` + discharges + `], "pours":`)
}

test "an empty list of ballast changes nothing, and nor does a null hold" with scenarios {
  with_tool(() => {
    expect run_with_ballast("") == run_unchanged()

    result = run_with_ballast(`{"tank": "DB", "weight": 100, "forward": 0}`)
    expect result.stdout.starts_with("Found an order for 6 pours and 1 discharge,")
    expect run_with_ballast(`{"tank": "DB", "weight": 100, "forward": 0, "hold": null}`) == result
  })
}

test "a mistake in the ballast is refused" with scenarios {
  with_tool(() => {
    expect run_with_ballast(`{"tank": "DB", "weight": 2400, "forward": 0}`) == refused(
      "the ballast adds up to 2400.000 t, but has to be less than the starting weight of 2400.000 t"
    )
    expect run_with_ballast(`{"tank": "DB", "weight": -100, "forward": 0}`)
      == refused(`"ballast[0].weight": must be more than 0 and at most 10000000`)
  })
}

test "a wrong command line isn't mistaken for an answer" with scenarios {
  with_tool(() => {
    result = each(run_command(""), run_unchanged("--tries 5"), run_unchanged("--max-tries -1"))
    expect result.exit_code == 2 and result.stdout == "" and not result.stderr.is_empty()
  })
}

test "a damaged job is refused or answered, and never crashes" (position: u16, new_byte: u8?) {
  var input = copy examples.coaster_bytes
  index = Int(position) % input.size
  if new_byte is some(byte) { input[index] = byte } else { input.truncate(index) }
  job = json.decode_strict<Job>(input) catch _ { return }
  outcome = holdplan.plan(job) catch _ { return }
  expect holdplan.describe(job, outcome).ends_with("\n")
}
