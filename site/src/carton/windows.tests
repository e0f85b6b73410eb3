import ./cuts
import ./designs { sample }
import ./polygons { encloses, is_simple }

const small = WindowPlan { width: 10 * mm, height: 10 * mm, across: 0, up: 0 }

fn refusal_of(plan: WindowPlan, base: Design = sample) -> Refusal? {
  refusal(Design { ..base, window: plan }, Pattern(base))
}

test "a window may come up to the margin of a crease, and no nearer" {
  // The sample's front is 64 mm wide.
  corner: Obstacle = :crease(:wall(:front), :wall(:right))
  expect refusal_of(WindowPlan { ..small, across: 23_000 }) is none
  expect refusal_of(WindowPlan { ..small, across: 23_001 })
    == Refusal { obstacle: corner, crosses: false }
  expect refusal_of(WindowPlan { ..small, across: 27_001 })
    == Refusal { obstacle: corner, crosses: true }
}

test "a window that fits the left side meets the seam's glue on the right" {
  // The sample's right side is 34.5 mm wide, and the seam lands on 12 mm of that.
  wide = WindowPlan { ..small, width: 20 * mm }
  expect refusal_of(WindowPlan { ..wide, wall: :left }) is none
  expect refusal_of(WindowPlan { ..wide, wall: :right })
    == Refusal { obstacle: :glue(:wall(:right)), crosses: true }
}

test "a hang tab's glue takes the top of the back" {
  high = WindowPlan { ..small, wall: :back, up: 34 * mm }
  expect refusal_of(high) is none
  expect refusal_of(high, Design { ..sample, has_hang_tab: true })?.obstacle == :glue(:wall(:back))
}

test "a window keeps off the thumb notch, and stays on its wall" {
  expect refusal_of(WindowPlan { ..small, up: 36 * mm })?.obstacle == :thumb_notch
  expect refusal_of(WindowPlan { ..small, up: 200 * mm })?.obstacle == :off_wall
}

test "a window that's too large is fitted to all of the free room" {
  huge = Design {
    ..sample,
    window: WindowPlan { ..small, wall: :right, width: 99 * mm, height: 99 * mm },
  }

  expect fitted(huge)
    == WindowPlan { wall: :right, width: 14 * mm, height: 85 * mm, across: -6 * mm, up: 0 }
}

test "a wall can be too small for any window" {
  thin = Design { depth: 10 * mm, window: WindowPlan { wall: :right } }
  expect fitted(thin) is none
}

test "a fitted window is never refused" (design: Design) {
  if fitted(design) is some(plan) {
    expect refusal_of(plan, design) is none
  } else {
    expect min(design.width, min(design.depth, design.height)) < 25 * mm
  }
}

test "each shape reaches all four sides of its rectangle" (
  shape: Shape,
  width: WindowSide,
  height: WindowSide,
) {
  rect = Rect { left: 0, bottom: 0, right: width, top: height }
  var reached = Rect.around(rect.center(), 0, 0)
  for point in outline(shape, rect) { reached = reached.union(Rect.between(point, point)) }
  expect reached.width() * 1000 >= width * 998 and reached.height() * 1000 >= height * 998
}

test "no shape crosses itself" (shape: Shape, width: WindowSide, height: WindowSide) {
  edges = cuts.edges_of(outline(shape, Rect { left: 0, bottom: 0, right: width, top: height }))

  // An arch's two halves share the point at its crown.
  expect is_simple(edges.filter(it => it.from != it.to).map(it => it.from))
}

// A shape in a square, as five rows from the top down.
fn sketch(shape: Shape) -> Text {
  ring = outline(shape, Rect { left: 0, bottom: 0, right: 100 * mm, top: 100 * mm })
  stops = [4, 27, 50, 73, 96].map(it => it * mm)
  rows = stops.reversed().map(y => stops.map(x => encloses(ring, Point { x, y })))
  rows.map(row => row.map(is_cut => if is_cut { "#" } else { "." }).join("")).join(" ")
}

test sketch {
  :rounded => "##### ##### ##### ##### #####"
  :oval    => "..#.. .###. ##### .###. ..#.."
  :arch    => "..#.. .###. ##### ##### #####"
  :heart   => ".#.#. ##### .###. .###. ..#.."
}

const least = WindowPlan { width: 5 * mm, height: 5 * mm, across: 0, up: 0 }

test "a front that's too low for a window under its thumb notch gets one beside it" {
  low = Design { width: 100 * mm, height: 13 * mm }
  expect refusal_of(WindowPlan { ..least, across: 25 * mm }, low) is none
  expect nearest(low, :ignored) == WindowPlan { height: 8500, across: 26 * mm, up: 250 }
  expect fitted(low) == WindowPlan { height: 6 * mm, across: 26 * mm, up: -1 * mm }
}

test "a window isn't lost to rounding, on a wall that only just has room" {
  narrow = Design { depth: 18 * mm, clearance: 500, window: WindowPlan { wall: :right } }
  expect refusal_of(WindowPlan { ..least, wall: :right, across: -3600 }, narrow) is none
  expect fitted(narrow) is some(WindowPlan { width: 5050, across: -3600, .. })
}

test "a window that only has to move keeps its size" {
  tall = WindowPlan { width: 30 * mm, height: 40 * mm, across: 60 * mm, up: 10 * mm }
  long = Design { width: 200 * mm, height: 50 * mm, window: tall }
  expect nearest(long, :ignored) == WindowPlan { ..tall, up: 3 * mm }
  expect fitted(Design { ..long, height: 56 * mm }) == WindowPlan { ..tall, up: -5500 }

  wide = WindowPlan { width: 57_150, across: 3 * mm }
  expect fitted(Design { width: 62_500, window: wide }) == WindowPlan { ..wide, across: 175 }
}

test "a window stays on its own side of the thumb notch" {
  high = WindowPlan { ..least, across: each(-30, 30) * mm, up: 10 * mm }
  low = Design { width: 100 * mm, height: 13 * mm, window: high }
  expect nearest(low, :ignored) == WindowPlan { ..high, up: 2 * mm }
  expect fitted(low) == WindowPlan { ..high, up: -500 }
}

test "a window isn't fitted in front of a tuck" {
  // The tuck comes down to 30.75 mm above the middle of the front.
  high = Design { wants_thumb_notch: false, window: WindowPlan { up: each(22, 30) * mm } }
  expect fitted(high) == WindowPlan { up: 10_500 }
}
