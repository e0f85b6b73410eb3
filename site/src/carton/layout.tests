import ./designs { sample }

fn rect(left: Int, bottom: Int, right: Int, top: Int) -> Rect { Rect { left, bottom, right, top } }

test "a reverse tuck carton has the sizes that were worked out by hand" {
  // The front gains two half walls and the seam. A side gains two half walls and two tucks.
  expect bounds(sample, :wall(:back)) == rect(1000, -2000, 64_000, 93_500)
  expect bounds(sample, :wall(:left)) == rect(64_000, -500, 99_000, 92_500)
  expect bounds(sample, :wall(:front)) == rect(99_000, -1500, 163_000, 94_000)
  expect bounds(sample, :wall(:right)) == rect(163_000, -500, 197_500, 92_500)
  expect bounds(sample, :seam) == rect(-11_000, 0, 1000, 92_000)

  // The lid is a thickness short of the front, so that its tuck goes in behind that.
  expect bounds(sample, :flap(:top, :back)) == rect(1000, 93_500, 64_000, 127_500)
  expect bounds(sample, :tuck(:top)) == rect(1700, 127_500, 62_300, 142_500)
  expect bounds(sample, :flap(:top, :left)) == rect(64_700, 92_500, 97_300, 112_500)
  expect outside_size(sample) == [65_000, 36_000, 96_000]
}

test "a side is only widened for the board that lies inside it" {
  expect side_span(Design { ..sample, top: :open, bottom: :open }) == 33_000
  expect side_span(Design { ..sample, bottom: :straight_tuck }) == 34_000
  expect side_span(Design { ..sample, has_hang_tab: true }) == 36_000
}

test "each closure adds its layers to the height" {
  expect outside_size(Design { ..sample, top: :open, bottom: :open })[2] == 92_000
  expect outside_size(Design { ..sample, top: :sealed, bottom: :snap_lock })[2] == 99_000
}

test "a glued end's flaps and a snap lock's reach as far as was worked out by hand" {
  // With no tucks, the front is 33 mm from the back. The inner flap stops a thickness short of
  // that.
  design = Design { ..sample, top: :sealed, bottom: :snap_lock }
  expect Wall.all.map(wall => bounds(design, :flap(:top, wall)).height())
    == [32_000, 20_000, 33_000, 20_000]

  // The lock's flaps meet halfway back, 16 mm from each side, and go on for 7.5 mm to catch.
  expect Wall.all.map(wall => bounds(design, :flap(:bottom, wall)).height())
    == [24_000, 23_500, 24_000, 23_500]
}
