import test_tabs { BrowserTab, css }
import ../carton/carton { Carton }
import ./steps { open_design, unusual }

with test_tabs

fn check_paths(tab: BrowserTab, kind: Str, paths: [Text]) {
  expect tab.count(css("#pattern {kind}")) == paths.size
  for path in paths { expect tab.count(css("#pattern {kind}[d='{path}']")) == 1 }
}

test "the screen has just the lines and labels that the files have" {
  tab = open_design(unusual)
  dieline = Dieline(Carton(unusual))
  expect dieline.cuts.size == 4
  check_paths(tab, ".board", [svg.rings(dieline.cuts)])
  check_paths(tab, ".cut", dieline.cuts.map(it => svg.ring(it)))
  check_paths(tab, ".crease", dieline.creases.map(svg.segment))
  check_paths(tab, ".arrow", dieline.labels.map(it => svg.line(it.arrow())))
  for (kind, is_on_reverse) in [(".glue:not(.reverse)", false), (".glue.reverse", true)] {
    areas = dieline.glue.filter(it => it.is_on_reverse == is_on_reverse)
    check_paths(tab, kind, areas.map(it => svg.ring(it.area.corners())))
  }

  for label in dieline.labels {
    expect tab.texts(css("#pattern .name[transform='{svg.placing(label)}']")) == [label.text]
  }
}
