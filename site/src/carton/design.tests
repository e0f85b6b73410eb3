test "a design from before there was wording has its name on the front, and nothing else" {
  design = json.decode<Design>(`{"name":"Beeswax","width":70000}`)
  expect design == Design { name: "Beeswax", width: 70_000 }
  for face in Face.all {
    heading = if face == :front { "Beeswax" } else { "" }
    expect design.wording(face) == Wording { heading, small_print: "", size: 16 }
  }
}

test "small print is limited by its characters, and not by its bytes" {
  expect SmallPrint.of("€".repeat(600)) is not none and SmallPrint.of("e".repeat(601)) is none
}

test "a design reads back as it was saved" (design: Design) {
  expect json.try_decode<Design>(json.encode(design)) == design
}
