import ../carton/design { Design, Wording }
import ../carton/geometry { Rect }
import ../carton/polygons { encloses }
import ../examples
import ./helvetica { Font }
import ./samples { list, soap_with, worded }

// The rectangle round a name and its arrow, on a face.
fn extent(label: Label) -> Rect {
  inch_high = Font { weight: :regular, size: 144 }
  Rect.around(label.center, inch_high.width(label.text) * label.size / 25_400, label.size * 27 / 10)
}

fn check_labels(design: Design) {
  carton = Carton(design)
  (plain, lettering) = (Dieline(carton), Lettering(carton))
  lines = make_way(carton, lettering)
  expect Dieline { ..lines, labels: plain.labels } == plain
  for i, panel in carton.pattern.panels {
    (label, before, wording) = (lines.labels[i], plain.labels[i], lettering.lines_on(panel.part))
    if wording.is_empty() {
      expect label == before
      continue
    }

    expect label.text == before.text and label.upright == before.upright and label.size >= 1000
    expect not wording.any(line => line.area.overlaps(extent(label)))
    for point in extent(label).corners() + label.arrow() {
      expect encloses(panel.outline, point)
      expect not carton.holes_in(panel).any(hole => encloses(hole, point))
    }
  }
}

test "every panel keeps its name and its arrow, on its board and off its wording" (design: Design) {
  check_labels(worded(design))
}

test "the same holds for a face that's full" {
  check_labels(soap_with(:back, Wording { small_print: list.repeat(5), size: 48 }))
}

test "the soap's front has its name under the window" {
  carton = Carton(examples.soap)
  expect make_way(carton, Lettering(carton)).labels[0].center.y < windows.area(examples.soap).bottom
}
