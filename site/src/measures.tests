const thicknesses = Lengths {
  unit: :millimeters,
  least: 200,
  most: 2000,
  step: 50,
  takes_board_points: true,
}

test "a step stays within the limits, whatever was typed" (typed: Text, length: Int, unit: Unit) {
  measure = Lengths { ..thicknesses, unit }
  for entry in [typed, "{length}"] {
    for sign in [1, -1] {
      expect measure.stepped(entry, 500, sign) is some(stepped) and 200 <= stepped <= 2000
    }
  }
}

test "a refusal quotes the first 20 bytes of a long entry, and never half a character" {
  expect thicknesses.refusal("Thickness", "€".repeat(7), 500).starts_with("“€€€€€€” can’t be read")
  expect TypeSizes {}.refusal("Size", "9".repeat(21), 16)
    .starts_with("“{"9".repeat(20)}” won’t do.")
}
