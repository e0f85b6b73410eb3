test "a window moves by whole millimeters, and snaps to the center" {
  expect dragged(Design {}, :body, -5600, 10_900) == WindowPlan { across: -6000, up: 0 }
}

test "a window that's dragged past a corner belongs to the next wall" {
  // The middles of the front and a side are 49.25 mm apart.
  expect dragged(Design {}, :body, -45_250, 0) == WindowPlan { wall: :left, across: 4000 }
  expect dragged(Design {}, :body, 900_000, 0) == WindowPlan { wall: :right, across: 400_000 }
}

test "a corner can't turn the window inside out" {
  expect dragged(Design {}, :corner, 3000, 50_000) == WindowPlan { width: 42_000, height: 5000 }
}
