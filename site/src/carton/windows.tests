import ./design { WindowPlan }
import ./designs { sample }

const small = WindowPlan { width: 10 * mm, height: 10 * mm, across: 0, up: 0 }

fn refusal_of(plan: WindowPlan, base: Design = sample) -> Refusal? {
  refusal(Design { ..base, window: plan }, Pattern(base))
}

test "a window may come up to the margin of a crease, and no nearer" {
  // The sample's front is 64 mm wide.
  corner: Obstacle = :crease(:wall(:front), :wall(:right))
  expect refusal_of(WindowPlan { ..small, across: 23_000 }) is none
  expect refusal_of(WindowPlan { ..small, across: 23_001 })
    == Refusal { obstacle: corner, crosses: false }
  expect refusal_of(WindowPlan { ..small, across: 27_001 })
    == Refusal { obstacle: corner, crosses: true }
}

test "a window that fits the left side meets the seam's glue on the right" {
  // The sample's right side is 34.5 mm wide, and the seam lands on 12 mm of that.
  wide = WindowPlan { ..small, width: 20 * mm }
  expect refusal_of(WindowPlan { ..wide, wall: :left }) is none
  expect refusal_of(WindowPlan { ..wide, wall: :right })
    == Refusal { obstacle: :glue(:wall(:right)), crosses: true }
}

test "a hang tab's glue takes the top of the back" {
  high = WindowPlan { ..small, wall: :back, up: 34 * mm }
  expect refusal_of(high) is none
  expect refusal_of(high, Design { ..sample, has_hang_tab: true })?.obstacle == :glue(:wall(:back))
}

test "a window keeps off the thumb notch, and stays on its wall" {
  expect refusal_of(WindowPlan { ..small, up: 36 * mm })?.obstacle == :thumb_notch
  expect refusal_of(WindowPlan { ..small, up: 200 * mm })?.obstacle == :off_wall
}
