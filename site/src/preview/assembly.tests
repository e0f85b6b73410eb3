test "the captions go through each step in order" {
  design = Design { top: :sealed, bottom: :snap_lock, has_hang_tab: true }
  var seen = List<Text>()
  for percent in 0..=100 {
    text = caption(design, F64(percent) / 100.0)
    if seen.last() != text { seen.push(text) }
  }

  expect seen == [
    "Cut out the pattern, and score its creases.",
    "Step 1 of 8: Glue the liner down behind the tab.",
    "Step 2 of 8: Fold the walls, and glue the seam inside.",
    "Step 3 of 8: Fold in flap 1, which has the slot.",
    "Step 4 of 8: Fold flap 2 over it, on each side.",
    "Step 5 of 8: Push flap 3 in until it snaps into the slot.",
    "Step 6 of 8: Put your product in.",
    "Step 7 of 8: Fold in the top dust flaps, and add glue.",
    "Step 8 of 8: Press the top onto the glue.",
    "Ready for the shelf.",
  ]
}

test "a sleeve has no ends to close" {
  expect steps(Design { top: :open, bottom: :open }) == [:walls, :product]
}
