import ./designs { sample }

fn is_cut(plan: WindowPlan, base: Design) -> Bool {
  windows.refusal(Design { ..base, window: plan }, Pattern(base)) is none
}

test "a window that's too large is fitted to all of the free room" {
  huge = Design {
    ..sample,
    window: WindowPlan { wall: :right, width: 99 * mm, height: 99 * mm, across: 0, up: 0 },
  }

  expect fitted(huge)
    == WindowPlan { wall: :right, width: 14 * mm, height: 85 * mm, across: -6 * mm, up: 0 }
}

test "a wall can be too small for any window" {
  thin = Design { depth: 10 * mm, window: WindowPlan { wall: :right } }
  expect fitted(thin) is none
}

test "a fitted window is never refused" (design: Design) {
  if fitted(design) is some(plan) {
    expect is_cut(plan, design)
  } else {
    expect min(design.width, min(design.depth, design.height)) < 25 * mm
  }
}

const least = WindowPlan { width: 5 * mm, height: 5 * mm, across: 0, up: 0 }

test "a front that's too low for a window under its thumb notch gets one beside it" {
  low = Design { width: 100 * mm, height: 13 * mm }
  expect is_cut(WindowPlan { ..least, across: 25 * mm }, low)
  expect nearest(low, :ignored) == WindowPlan { height: 8500, across: 26 * mm, up: 250 }
  expect fitted(low) == WindowPlan { height: 6 * mm, across: 26 * mm, up: -1 * mm }
}

test "a window isn't lost to rounding, on a wall that only just has room" {
  narrow = Design { depth: 18 * mm, clearance: 500, window: WindowPlan { wall: :right } }
  expect is_cut(WindowPlan { ..least, wall: :right, across: -3600 }, narrow)
  expect fitted(narrow) is some(WindowPlan { width: 5050, across: -3600, .. })
}

test "a window that only has to move keeps its size" {
  tall = WindowPlan { width: 30 * mm, height: 40 * mm, across: 60 * mm, up: 10 * mm }
  long = Design { width: 200 * mm, height: 50 * mm, window: tall }
  expect nearest(long, :ignored) == WindowPlan { ..tall, up: 3 * mm }
  expect fitted(Design { ..long, height: 56 * mm }) == WindowPlan { ..tall, up: -5500 }

  wide = WindowPlan { width: 57_150, across: 3 * mm }
  expect fitted(Design { width: 62_500, window: wide }) == WindowPlan { ..wide, across: 175 }
}

test "a window stays on its own side of the thumb notch" {
  high = WindowPlan { ..least, across: each(-30, 30) * mm, up: 10 * mm }
  low = Design { width: 100 * mm, height: 13 * mm, window: high }
  expect nearest(low, :ignored) == WindowPlan { ..high, up: 2 * mm }
  expect fitted(low) == WindowPlan { ..high, up: -500 }
}

test "a window isn't fitted in front of a tuck" {
  // The tuck comes down to 30.75 mm above the middle of the front.
  high = Design { wants_thumb_notch: false, window: WindowPlan { up: each(22, 30) * mm } }
  expect fitted(high) == WindowPlan { up: 10_500 }
}
