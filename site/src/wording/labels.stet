// Keeps the panels' names and arrows off the wording, wherever the two are drawn together.
import ../carton/carton { Carton }
import ../carton/dieline { Dieline, Label }
import ../carton/outlines
import ../carton/pattern { Panel }
import ../carton/windows
import ./lettering { Lettering }
import ./setting { Line }

pub fn make_way(carton: Carton, lettering: Lettering) -> Dieline {
  var lines = Dieline(carton)
  for i, panel in carton.pattern.panels {
    if moved(carton, panel, lettering.lines_on(panel.part)) is some(label) {
      lines.labels[i] = label
    }
  }

  lines
}

// A label goes where it can be largest. Even a full face has its margin, so it never loses its
// arrow.
fn moved(carton: Carton, panel: Panel, wording: [Line]) -> Label? {
  var block = (try wording.first()).area
  for line in wording { block = block.union(line.area) }
  var places = outlines.plain_face(carton.design, panel.part).strips_round(block)
  if carton.has_window_in(panel.part) {
    places = places.flat_map(place => place.strips_round(windows.area(carton.design)))
  }

  places
    .filter(place => place.has_area())
    .map(place => dieline.label_in(carton, panel, place))
    .max_by(label => label.size)
}
