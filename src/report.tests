test "trim and list name their side, unless she's level" {
  expect [trim_text(0.5), trim_text(-0.001), trim_text(0)] == ["0.500 stern", "0.001 head", "0.000"]
  expect [list_text(2), list_text(-0.001), list_text(0)]
    == ["2.000 starboard", "0.001 port", "0.000"]
}
