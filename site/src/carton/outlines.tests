import ./designs { sample }
import ./polygons { encloses }

fn width_of(points: [Point]) -> Microns {
  xs = points.map(point => point.x)
  (xs.max() else 0) - (xs.min() else 0)
}

test "the seam tapers away from its crease" {
  expect outline(sample, :seam)
    == [at(1000, 0), at(1000, 92_000), at(-11_000, 89_000), at(-11_000, 3000)]
}

test "a snap lock's tongue is as wide as its slot, and they meet in the middle" (
  any_design: Design,
) {
  design = Design { ..any_design, bottom: :snap_lock }
  slot = outline(design, :flap(:bottom, :back))
  tongue = outline(design, :flap(:bottom, :front))
  expect slot[4].x - slot[5].x == tongue[2].x - tongue[5].x
  expect (slot[0].y - slot[4].y) + (tongue[0].y - tongue[2].y) == layout.side_span(design) / 2 * 2
}

test "the tuck covers the thumb notch from behind" (design: Design) {
  notch = thumb_notch(design, :front) else return
  expect notch.height() < layout.bounds(design, :tuck(:top)).height()
}

test "only a lid that tucks in at the front gets a thumb notch" {
  expect thumb_notch(sample, :front)?.width() == 18 * mm
  expect thumb_notch(sample, :back) is none
  expect thumb_notch(Design { ..sample, wants_thumb_notch: false }, :front) is none
  expect thumb_notch(Design { ..sample, top: :sealed }, :front) is none
  expect thumb_notch(Design { ..sample, has_hang_tab: true }, :front) is none
}

test "a narrow tab gets a round hole in place of the euro slot" {
  hung = Design { ..sample, has_hang_tab: true }
  expect width_of(hang_hole(hung)) == 32 * mm
  expect width_of(hang_hole(Design { ..hung, width: 41 * mm })) == 6 * mm
}

test "a tab's hole takes a peg, and is over the middle so that the carton hangs straight" {
  (width, hole_width, hole_height) = each((41_999, 6000, 6000), (42_000, 32_000, 10_000))
  hung = Design { ..sample, width, has_hang_tab: true }
  hole = hang_hole(hung)
  var reached = Rect.between(hole[0], hole[0])
  for point in hole { reached = reached.union(Rect.between(point, point)) }
  expect reached.width() == hole_width and reached.height() == hole_height

  // From corner to corner, the back has the product's width, two gaps and two thicknesses.
  expect reached.center().x == (width + 4 * mm) / 2
}

test "the thumb notch is cut out of the front, if it's wanted" (wants_thumb_notch: Bool) {
  front = outline(Design { ..sample, wants_thumb_notch }, :wall(:front))

  // The middle of the front's top edge is at (131, 94), and the notch is 9 mm deep.
  expect encloses(front, at(131_000, 85_100)) != wants_thumb_notch
  expect encloses(front, at(131_000, 84_900))
}
