import ./carton/carton { Carton }
import ./carton/design { Shape, WindowPlan }

// Why a window of 10 mm is refused, this many millimeters above the middle of a 90 mm front.
fn reason(up: i8, base: Design = Design {}, unit: Unit = :millimeters) -> Text? {
  window = WindowPlan { width: 10_000, height: 10_000, up: Int(up) * 1000 }
  design = Design { ..base, wants_window: true, window }
  :refused(why) = Carton(design).window else return none
  explain(why, design, unit)
}

test "a window that's moved up to the thumb notch is too near it, whether or not they meet" {
  expect reason(28) is none
  expect reason(each(29, 33))
    == "It’s too near the thumb notch. The rectangles round the two have to be 4 mm apart."
}

test "an open end has an edge, where a closed one has a crease" {
  expect reason(-41, base: Design { bottom: :open })
    == "It would cross the edge of the front, so its frame would be broken."
  expect reason(-43, base: Design { bottom: :snap_lock })
    == "It would cross the crease between the front and flap 3, so the fold would buckle."
}

test "a window that's wholly off its wall isn't said to cross its edge" {
  expect reason(each(-60, 70)) == "It would lie outside the front, which is the wall that it’s for."
}

test "the margin is given in the chosen unit" {
  expect reason(29, unit: :inches)?.ends_with("have to be 0.157 in apart.") == true
  expect reason(-38, unit: :inches)?.starts_with("It would come within 0.157 in of") == true
}

fn warning_at(up: i16, unit: Unit) -> Text? {
  design = Design { bottom: :straight_tuck, wants_window: true, window: WindowPlan { up } }
  warning(Carton(design), unit)
}

test "a tuck that touches the window hides nothing, and one that hides a sliver doesn't hide 0" {
  expect warning_at(-10_750, :millimeters) is none
  expect warning_at(-10_751, :millimeters)
    == "The bottom tuck will hide less than 0.01 mm of the window."
  expect warning_at(-10_760, :millimeters) == "The bottom tuck will hide 0.01 mm of the window."
  expect warning_at(-10_760, :inches)
    == "The bottom tuck will hide less than 0.001 in of the window."
}

test "an oval that's far from the thumb notch isn't said to cross it" {
  window = WindowPlan { shape: :oval, width: 80_000, height: 80_000, across: 48_000, up: 15_000 }
  design = Design { width: 200_000, height: 120_000, wants_window: true, window }
  expect Carton(design).window is :refused(why)
    and explain(why, design, :millimeters)
      == "It’s too near the thumb notch. The rectangles round the two have to be 4 mm apart."
}

type Inset = Int where -3999 <= it <= 9000

test "however a window's corner nears the thumb notch, it's told the rule that refused it" (
  shape: Shape,
  across: Inset,
  up: Inset,
  unit: Unit,
) {
  // With no insets, its rectangle touches the bottom right corner of the notch's.
  window = WindowPlan { shape, across: 27_000 - across, up: 17_000 + up }
  design = Design { width: 200_000, wants_window: true, window }
  gap = if unit == :inches { "0.157 in" } else { "4 mm" }

  // One that's beside the notch, and within 4 mm of the top, is refused for that edge first.
  wanted = if across <= 0 and up > 5000 {
    "It would come within {gap} of the edge of the front, so its frame would be broken."
  } else {
    "It’s too near the thumb notch. The rectangles round the two have to be {gap} apart."
  }

  expect Carton(design).window is :refused(why) and explain(why, design, unit) == wanted
}
