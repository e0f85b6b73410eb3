import ./polygons { encloses, every_style, is_simple }

fn check_panels(design: Design) {
  for panel in Pattern(design).panels {
    expect is_simple(panel.outline)
    if panel.hole is some(hole) { expect hole.all(point => encloses(panel.outline, point)) }
    if panel.glue is some(glue) {
      expect glue.area.has_area()
      expect glue.area.grown(-1).corners().all(point => encloses(panel.outline, point))
    }
  }
}

test "no outline crosses itself, and holes and glue lie on their panels" (design: Design) {
  check_panels(design)
}

test "the same holds for every style, at the limits of size and thickness" {
  size = Design {
    width: each(10_000, 400_000),
    depth: each(10_000, 400_000),
    height: each(10_000, 400_000),
    thickness: each(200, 2000),
    clearance: 0,
  }

  for design in every_style(size) { check_panels(design) }
}

test "a sleeve is five panels in a row, with four creases" {
  sleeve = Pattern(Design {
    width: 50_000,
    depth: 20_000,
    height: 40_000,
    clearance: 0,
    thickness: 1000,
    top: :open,
    bottom: :open,
  })

  creases = sleeve.panels.filter_map(panel => panel.crease?.line.left)
  expect creases.sorted() == [1000, 52_000, 73_000, 125_000]
  expect sleeve.sheet() == Rect { left: -7000, bottom: 0, right: 145_500, top: 40_000 }
}

test "every glued end, and the seam, has somewhere to put the glue" {
  design = Design { top: :sealed, bottom: :sealed, has_hang_tab: true }
  glued = Pattern(design).panels.filter(panel => panel.glue?.is_on_reverse == false)
  expect glued.map(panel => panel.part)
    == [:seam, :flap(:top, :left), :flap(:top, :right), :flap(:bottom, :back)]
}

test "the reverse is marked where the seam lands, and on both layers of a tab" {
  panels = Pattern(Design { has_hang_tab: true }).panels
  expect panels.filter(panel => panel.glue?.is_on_reverse == true).map(panel => panel.part)
    == [:wall(:right), :wall(:back), :tab_liner]
}
