import ./design { Design }
import ../examples
import ./make_it_fit { fitted }
import ./polygons { encloses }

test "a reverse tuck carton has a label on each of its 13 panels, and 12 creases" {
  dieline = Dieline(Carton(Design {}))
  expect dieline.creases.size == 12 and dieline.cuts.size == 1 and dieline.glue.size == 2
  expect dieline.labels.map(label => "{label.text} {label.upright.name}") == [
    "Front up", "Left side up", "Right side up", "Back up", "Seam up",
    "Dust flap left", "Dust flap right", "Top down",
    "Bottom up", "Dust flap right", "Dust flap left", "Top tuck down", "Bottom tuck down",
  ]
}

test "a window adds a cut, unless it's refused, and a hang tab adds two" {
  var design = Design { wants_window: true }
  expect Dieline(Carton(design)).cuts.size == 2
  design.window.width = 70 * mm
  expect Dieline(Carton(design)).cuts.size == 1
  design.has_hang_tab = true
  expect Dieline(Carton(design)).cuts.size == 3
}

test "each arrow is on its own panel, and not in a hole" (any_design: Design) {
  plan = fitted(any_design) else any_design.window
  carton = Carton(Design { ..any_design, window: plan })
  for panel in carton.pattern.panels {
    for point in label_for(carton, panel).arrow() {
      expect encloses(panel.outline, point)
      expect not carton.holes_in(panel).any(hole => encloses(hole, point))
    }
  }
}

test "an arrow points the way that its label says" {
  label = Label { text: "Top", center: Point { x: 0, y: 0 }, size: 10, upright: :left }
  expect label.arrow()[1] == Point { x: -13, y: 0 } and label.baseline() == Point { x: 11, y: 0 }
}

fn slits_along(lines: Dieline, crease: Segment) -> List<Segment> {
  line = Rect.between(crease.from, crease.to)
  lines.slits.filter(slit => line.contains(Rect.between(slit.from, slit.to)))
}

fn length_of(line: Segment) -> Microns { line.to.x - line.from.x + line.to.y - line.from.y }

// Each crease of one length has this many slits, which are this long to within 0.01 mm.
fn check_slits(design: Design, longest: SlitLimit, crease_length: Microns, row: (Int, Microns)) {
  lines = Dieline(Carton(design))
  creases = lines.creases.filter(it => length_of(it) == crease_length)
  expect not creases.is_empty()
  for crease in creases {
    slits = slits_along(lines.perforated(longest), crease)
    expect slits.size == row.0 and slits.all(it => (length_of(it) - row.1).abs() <= 10)
    expect slits.first()?.from == crease.from and slits.last()?.to == crease.to
  }
}

test "the soap carton's rows are those that were worked out by hand" {
  lines = Dieline(Carton(examples.soap))
  for (longest, count) in [(6000, 104), (10_000, 68), (25_000, 36), (2000, 199)] {
    expect lines.perforated(longest).slits.size == count
  }

  check_slits(examples.soap, 6000, 90_500, (12, 5710))
  check_slits(examples.soap, 6000, 32_100, (5, 4820))
  check_slits(examples.soap, 10_000, 32_100, (3, 9370))
  check_slits(examples.soap, 25_000, 64_500, (3, 20_170))
  check_slits(examples.soap, 2000, 90_000, (23, 2000))
  check_slits(examples.soap, 2000, 90_500, (24, 1850))
}

test "so are those of a tab's liner, and of a sleeve" {
  hanging = Design { ..examples.soap, has_hang_tab: true }
  lines = Dieline(Carton(hanging))
  expect lines.creases.size == 13 and lines.perforated(6000).slits.size == 113
  check_slits(hanging, 6000, 63_100, (9, 5230))
  check_slits(examples.sleeve, 6350, 55_000, (7, 6140))
}

test "the earrings' dust flaps stay on, though their creases are shorter than the longest slit" {
  check_slits(examples.earrings, 25_000, 19_950, (2, 8975))
}
