import test_tabs { BrowserTab, css }
import ../carton/carton { Carton }
import ../carton/design { Wording }
import ../wording/lettering { Lettering }
import ../wording/samples { french, soap_with }
import ./steps { enter, open_design, open_page, pick_face, unusual }

with test_tabs

fn check_paths(tab: BrowserTab, kind: Str, paths: [Text]) {
  expect tab.count(css("#pattern {kind}")) == paths.size
  for path in paths { expect tab.count(css("#pattern {kind}[d='{path}']")) == 1 }
}

test "the screen has just the lines and labels that the files have" {
  tab = open_design(unusual)
  dieline = labels.make_way(Carton(unusual), Lettering(Carton(unusual)))
  expect dieline.cuts.size == 4
  check_paths(tab, ".board", [svg.rings(dieline.cuts)])
  check_paths(tab, ".cut", dieline.cuts.map(it => svg.ring(it)))
  check_paths(tab, ".crease", dieline.creases.map(svg.segment))
  check_paths(tab, ".arrow", dieline.labels.map(it => svg.line(it.arrow())))
  for (kind, is_on_reverse) in [(".glue:not(.reverse)", false), (".glue.reverse", true)] {
    areas = dieline.glue.filter(it => it.is_on_reverse == is_on_reverse)
    check_paths(tab, kind, areas.map(it => svg.ring(it.area.corners())))
  }

  for label in dieline.labels {
    expect tab.texts(css("#pattern .name[transform='{svg.placing(label)}']")) == [label.text]
  }
}

test "wording is drawn as it was typed, at its true width, in the middle of its face" {
  tab = open_design(soap_with(:back, Wording { small_print: french }))
  expect tab.texts(css("#pattern .lettering")) == ["Lavender Soap", french]
  line = tab.bounding_box(css("#pattern .lettering", text: french))
  window = tab.bounding_box(css("#window"))
  scale = window.width / 36.0
  expect (line.width / scale - 41.7).abs() < 0.3

  // The middle of the back is 98.25 mm to the left of the window's, and 11.875 mm higher.
  (left, up) = (window.x - line.x, window.y - line.y)
  expect ((left + (window.width - line.width) / 2.0) / scale - 98.25).abs() < 0.3
  expect ((up + (window.height - line.height) / 2.0) / scale - 11.875).abs() < 0.3
}

test "an end's wording is upside down just when its panel is" {
  tab = open_page()
  for face in ["Top", "Bottom"] {
    pick_face(tab, face)
    enter(tab, "Heading", "{face} line")
  }

  upside_down = css("#pattern .lettering[transform*='rotate(180)']")
  expect tab.count(css("#pattern .lettering")) == 3 and tab.texts(upside_down) == ["Top line"]
  tab.click("Hanging tab")
  expect tab.count(css("#pattern .lettering")) == 3 and tab.texts(upside_down) == ["Bottom line"]
}
