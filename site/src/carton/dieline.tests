import ./design { Design }
import ./polygons { encloses }

test "a reverse tuck carton has a label on each of its 13 panels, and 12 creases" {
  dieline = Dieline(Carton(Design {}))
  expect dieline.creases.size == 12 and dieline.cuts.size == 1 and dieline.glue.size == 2
  expect dieline.labels.map(label => "{label.text} {label.upright.name}") == [
    "Front up", "Left side up", "Right side up", "Back up", "Seam up",
    "Dust flap left", "Dust flap right", "Top down",
    "Bottom up", "Dust flap right", "Dust flap left", "Top tuck down", "Bottom tuck down",
  ]
}

test "a window adds a cut, unless it's refused, and a hang tab adds two" {
  var design = Design { wants_window: true }
  expect Dieline(Carton(design)).cuts.size == 2
  design.window.width = 70 * mm
  expect Dieline(Carton(design)).cuts.size == 1
  design.has_hang_tab = true
  expect Dieline(Carton(design)).cuts.size == 3
}

test "each arrow is on its own panel, and not in a hole" (any_design: Design) {
  plan = windows.fitted(any_design) else any_design.window
  carton = Carton(Design { ..any_design, window: plan })
  for panel in carton.pattern.panels {
    for point in label_for(carton, panel).arrow() {
      expect encloses(panel.outline, point)
      expect not carton.holes_in(panel).any(hole => encloses(hole, point))
    }
  }
}

test "an arrow points the way that its label says" {
  label = Label { text: "Top", center: Point { x: 0, y: 0 }, size: 10, upright: :left }
  expect label.arrow()[1] == Point { x: -13, y: 0 } and label.baseline() == Point { x: 11, y: 0 }
}
