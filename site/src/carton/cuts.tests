import ./design { Design }
import ./designs { tiny }
import ./polygons { encloses, every_style, is_simple }

// Twice the area inside a closed line.
fn double_area(ring: [Point]) -> Int {
  edges_of(ring).sum(edge => edge.from.x * edge.to.y - edge.to.x * edge.from.y).abs()
}

fn check_contour(design: Design) {
  pattern = Pattern(design)
  line = contour(pattern)
  expect is_simple(line)
  expect double_area(line) == pattern.panels.sum(panel => double_area(panel.outline))
  for panel in pattern.panels {
    if panel.crease is some(crease) { expect encloses(line, crease.line.center()) }
  }
}

test "one cut frees all of the panels, and no other board" (design: Design) {
  check_contour(design)
}

test "that holds for every style of the smallest carton, in the thickest board" {
  for design in every_style(tiny) { check_contour(design) }
}

test "a crease leaves a cut on each side of it" {
  edge = Segment { from: Point { x: 9, y: 1 }, to: Point { x: 0, y: 1 } }
  cuts = without(edge, Rect { left: 2, bottom: 1, right: 6, top: 1 })
  expect cuts.map(cut => (cut.from.x, cut.to.x)) == [(0, 2), (6, 9)]
}
