import test_tabs { css }
import ../carton/carton { Carton }
import ../carton/design { Design, WindowPlan }
import ../examples
import ../wording/lettering { Lettering }
import ../wording/samples { worded }
import ./steps { alerts, enter, open_design, open_page, unusual }

with test_tabs

test "each file has the design on the screen, with a size that's only just been typed" {
  tab = open_page()
  tab.type("Width", "70")
  tab.click("Get the pattern")
  for kind in ["PDF", "SVG", "DXF"] { tab.click("Download {kind}") }
  [pdf, svg, dxf] = tab.downloads() else panic("three files were asked for")
  expect pdf.name == "carton-70x30x88mm.pdf"
    and pdf.text().contains("73.000 -0.250 m 73.000 90.250 l S")
  expect svg.name == "carton-70x30x88mm.svg" and svg.text().contains(`width="234.25mm"`)
  expect dxf.name == "carton-70x30x88mm.dxf" and dxf.text().contains("\n10\n73\n20\n90.25\n")
}

test "the PDF has as many pages as the dialog says" {
  tab = open_page()
  enter(tab, "Width", "120")
  enter(tab, "Height", "250")
  tab.click("Get the pattern")
  expect tab.texts(css("#page-count")) == ["It takes 4 pages, to trim and tape together."]
  tab.click("Download PDF")
  tab.click("One sheet")
  expect tab.texts(css("#page-count")) == ["It fits on one page of 344.25 × 385.5 mm."]
  tab.click("Download PDF")
  expect tab.downloads()[0].text().contains("/Count 4 ")
  expect tab.downloads()[1].text().contains("/Count 1 ")
}

test "a refused window is pointed out, and left out of the file until it fits" {
  tab = open_page()
  enter(tab, "Window width", "70")
  tab.click("Get the pattern")
  expect tab.has_text(css("dialog"), "The window won’t be cut.")
  tab.click("Download DXF")
  tab.click(css("dialog button", text: "Make it fit"))
  tab.click("Download DXF")
  expect tab.downloads().map(it => it.text().split_text("POLYLINE\n8\nCUT").list().size - 1)
    == [1, 2]
}

test "the guides can be left out, which keeps the creases, so the dialog says to score those" {
  tab = open_page()
  tab.click("Get the pattern")
  tab.click("Download DXF")
  tab.click("Mark the glue areas and upright arrows")
  tab.click("Download DXF")
  layers =
    tab.downloads().map(file => ["CREASE", "GLUE", "UPRIGHT"].count(it => file.text().contains(it)))
  expect layers == [3, 1]
  expect tab.has_text(css("dialog"), "Set your machine to score the creases")
}

fn lettered_svg(design: Design) -> Text {
  (carton, lettering) = (Carton(design), Lettering(Carton(design)))
  file = svg_file.write(labels.make_way(carton, lettering), wording: lettering.lines())
  expect file.contains(">{design.name}<")
  file
}

// Each writer's own tests read its file back, so this shows that the page gives them all they need.
test "each button gives the whole file, and leaving out the guides loses no cut or crease" {
  tab = open_design(unusual)
  tab.click("in")
  tab.click("Get the pattern")
  tab.click("US Letter")
  whole = Dieline(Carton(unusual))
  var wanted = List<Text>()
  for lines in [whole, Dieline { ..whole, glue: [], labels: [] }] {
    for kind in ["PDF", "SVG", "DXF"] { tab.click("Download {kind}") }
    wanted += [
      pdf_file.write(lines, :letter, :inches),
      if lines == whole { lettered_svg(unusual) } else { svg_file.write(lines) },
      dxf_file.write(lines),
    ]
    tab.click("Mark the glue areas and upright arrows")
  }

  expect tab.downloads().map(it => it.text()) == wanted
}

test "a window that a tuck hides is in all three files, with a warning on the page and the dialog" {
  tab = open_page()
  expect alerts(tab).is_empty()
  tab.click("Thumb notch")
  enter(tab, "Shift up", "22")
  expect alerts(tab) == ["The top tuck will hide 11.25 mm of the window."]
  tab.click("in")
  tab.click("Get the pattern")
  expect alerts(tab) == ["The top tuck will hide 0.443 in of the window."]
  expect tab.texts(css("dialog [role=alert]")) == alerts(tab)

  for kind in ["PDF", "SVG", "DXF"] { tab.click("Download {kind}") }
  high = Design { wants_thumb_notch: false, wants_window: true, window: WindowPlan { up: 22_000 } }
  lines = Dieline(Carton(high))
  expect lines.cuts.size == 2
  expect tab.downloads().map(it => it.text())
    == [pdf_file.write(lines, :a4, :inches), lettered_svg(high), dxf_file.write(lines)]
}

test "the dialog moves a hidden window clear of its tuck, which is one step to undo" {
  tab = open_page()
  tab.click("Thumb notch")
  enter(tab, "Shift up", "22")
  tab.click("Get the pattern")
  tab.click(css("dialog button", text: "Make it fit"))
  expect tab.count(css("dialog [role=alert]")) == 0
  tab.click("Close")
  expect ["Window width", "Window height", "Shift up"].map(it => tab.value(it))
    == ["36", "40", "10.5"]
  expect alerts(tab).is_empty()
  tab.click("Undo")
  expect tab.value("Shift up") == "22"
}

test "the focus stays in the dialog after Make it fit" {
  tab = open_page()
  tab.click("Thumb notch")
  enter(tab, "Shift up", "22")
  tab.click("Get the pattern")
  tab.click(css("dialog button", text: "Make it fit"))
  expect tab.count(css("dialog :focus")) == 1
}

test "whatever is pressed in the dialog keeps the focus there, until it's closed" {
  set_time_limit(120s)

  // Make it fit ends the first one's notice, and turns the second's into a warning with no button.
  tab = open_design(Design {
    height: each(60_000, 20_000),
    bottom: :straight_tuck,
    clearance: 0,
    wants_window: true,
  })

  tab.press_in("Get the pattern", "enter")
  expect tab.is_focused("Close")
  buttons = ["Make it fit", "Download PDF", "Print on the card", "Download SVG", "Download DXF"]
  controls = buttons.map(text => css("dialog button", text: text)) + [css("dialog [role=switch]")]
  for control in controls {
    tab.press_in(control, "space")
    expect tab.count(css("dialog :focus")) == 1 and not tab.is_visible("Make it fit")
  }

  tab.press("escape")
  expect tab.is_focused("Get the pattern")
}

test "the card has the chosen paper, and keeps its wording when its marks are turned off" {
  carton = Carton(worded(examples.soap))
  (whole, wording) = (Dieline(carton), Lettering(carton).lines())
  tab = open_design(carton.design)
  tab.click("Get the pattern")
  tab.click("US Letter")
  for i, lines in [whole, Dieline { ..whole, glue: [], labels: [] }] {
    tab.click("Print on the card")
    file = tab.downloads()[i]
    expect file.name == "carton-62x30x88mm-card.pdf" and file.text().contains("(Made by hand.)")
    expect file.text() == pdf_file.write_card(lines, wording, :letter, :millimeters)
    tab.click("Mark the glue areas and upright arrows")
  }
}

test "a pattern of several pages has no card, and the dialog names the papers that it fits" {
  tab = open_design(Design { ..examples.soap, width: 70_000, depth: 32_000, height: 95_000 })
  tab.click("Get the pattern")
  expect tab.count(css("#card button")) == 0
    and tab.texts(css("#card p")) == [
      "Print on the card needs a single sheet, and this pattern takes several pages of A4. "
        + "It fits A3 or One sheet.",
    ]
  tab.click("Download PDF")
  expect tab.downloads()[0].text().contains("/Count 2 ")
  tab.click("A3")
  expect tab.texts(css("#card button")) == ["Print on the card"]
}
