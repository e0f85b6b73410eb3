import codec
import sha256
import test_tabs { BrowserTab, css, role }
import ../carton/carton { Carton }
import ../carton/design { Design, WindowPlan }
import ../examples
import ../files/printer
import ../wording/lettering { Lettering }
import ../wording/samples { worded }
import ./steps { alerts, download, enter, open_design, open_page, open_still, pick_face, unusual }

with test_tabs

test "each file has the design on the screen, with a size that's only just been typed" {
  tab = open_page()
  tab.type("Width", "70")
  tab.click("Get the pattern")
  for kind in ["PDF", "SVG", "DXF"] { tab.click("Download {kind}") }
  [pdf, svg, dxf] = tab.downloads() else panic("three files were asked for")
  expect pdf.name == "carton-70x30x88mm.pdf"
    and pdf.text().contains("73.000 -0.250 m 73.000 90.250 l S")
  expect svg.name == "carton-70x30x88mm.svg" and svg.text().contains(`width="234.25mm"`)
  expect dxf.name == "carton-70x30x88mm.dxf" and dxf.text().contains("\n10\n73\n20\n90.25\n")
}

test "the PDF has as many pages as the dialog says" {
  tab = open_page()
  enter(tab, "Width", "120")
  enter(tab, "Height", "250")
  tab.click("Get the pattern")
  expect tab.texts(css("#page-count")) == ["It takes 4 pages, to trim and tape together."]
  tab.click("Download PDF")
  tab.click("One sheet")
  expect tab.texts(css("#page-count")) == ["It fits on one page of 344.25 × 385.5 mm."]
  tab.click("Download PDF")
  expect tab.downloads()[0].text().contains("/Count 4 ")
  expect tab.downloads()[1].text().contains("/Count 1 ")
}

test "a refused window is pointed out, and left out of the file until it fits" {
  tab = open_page()
  enter(tab, "Window width", "70")
  tab.click("Get the pattern")
  expect tab.has_text(css("dialog"), "The window won’t be cut.")
  tab.click("Download DXF")
  tab.click(css("dialog button", text: "Make it fit"))
  tab.click("Download DXF")
  expect tab.downloads().map(it => it.text().split_text("POLYLINE\n8\nCUT").list().size - 1)
    == [1, 2]
}

test "the marks can be left out, which keeps the creases, so the dialog says to score those" {
  tab = open_page()
  tab.click("Get the pattern")
  tab.click("Download DXF")
  tab.click("Mark the glue areas and upright arrows")
  tab.click("Download DXF")
  layers =
    tab.downloads().map(file => ["CREASE", "GLUE", "UPRIGHT"].count(it => file.text().contains(it)))
  expect layers == [3, 1]
  expect tab.has_text(css("dialog"), "Set your machine to score the creases")
}

fn lettered_svg(design: Design) -> Text {
  (carton, lettering) = (Carton(design), Lettering(Carton(design)))
  file = svg_file.write(labels.make_way(carton, lettering), wording: lettering.lines())
  expect file.contains(">{design.name}<")
  file
}

// Each writer's own tests read its file back, so this shows that the page gives them all they need.
test "each button gives the whole file, and leaving out the marks loses no cut or crease" {
  tab = open_design(unusual)
  tab.click("in")
  tab.click("Get the pattern")
  tab.click("US Letter")
  whole = Dieline(Carton(unusual))
  var wanted = List<Text>()
  for lines in [whole, Dieline { ..whole, glue: [], labels: [] }] {
    for kind in ["PDF", "SVG", "DXF"] { tab.click("Download {kind}") }
    wanted += [
      pdf_file.write(lines, :letter, :inches),
      if lines == whole { lettered_svg(unusual) } else { svg_file.write(lines) },
      dxf_file.write(lines),
    ]
    tab.click("Mark the glue areas and upright arrows")
  }

  expect tab.downloads().map(it => it.text()) == wanted
}

test "a window that a tuck hides is in all three files, with a warning on the page and the dialog" {
  tab = open_page()
  expect alerts(tab).is_empty()
  tab.click("Thumb notch")
  enter(tab, "Shift up", "22")
  expect alerts(tab) == ["The top tuck will hide 11.25 mm of the window."]
  tab.click("in")
  tab.click("Get the pattern")
  expect alerts(tab) == ["The top tuck will hide 0.443 in of the window."]
  expect tab.texts(css("dialog [role=alert]")) == alerts(tab)

  for kind in ["PDF", "SVG", "DXF"] { tab.click("Download {kind}") }
  high = Design { wants_thumb_notch: false, wants_window: true, window: WindowPlan { up: 22_000 } }
  lines = Dieline(Carton(high))
  expect lines.cuts.size == 2
  expect tab.downloads().map(it => it.text())
    == [pdf_file.write(lines, :a4, :inches), lettered_svg(high), dxf_file.write(lines)]
}

test "the dialog moves a hidden window clear of its tuck, which is one step to undo" {
  tab = open_page()
  tab.click("Thumb notch")
  enter(tab, "Shift up", "22")
  tab.click("Get the pattern")
  tab.click(css("dialog button", text: "Make it fit"))
  expect tab.count(css("dialog [role=alert]")) == 0
  tab.click("Close")
  expect ["Window width", "Window height", "Shift up"].map(it => tab.value(it))
    == ["36", "40", "10.5"]
  expect alerts(tab).is_empty()
  tab.click("Undo")
  expect tab.value("Shift up") == "22"
}

test "the focus stays in the dialog after Make it fit" {
  tab = open_page()
  tab.click("Thumb notch")
  enter(tab, "Shift up", "22")
  tab.click("Get the pattern")
  tab.click(css("dialog button", text: "Make it fit"))
  expect tab.count(css("dialog :focus")) == 1
}

test "whatever is pressed in the dialog keeps the focus there, until it's closed" {
  set_time_limit(120s)

  // Make it fit ends the first one's notice, and turns the second's into a warning with no button.
  tab = open_design(Design {
    height: each(60_000, 20_000),
    bottom: :straight_tuck,
    clearance: 0,
    wants_window: true,
  })

  tab.press_in("Get the pattern", "enter")
  expect tab.is_focused("Close")
  buttons = ["Make it fit", "Download PDF", "Print on the card", "Download SVG", "Download DXF"]
  switches = ["Perforate the creases", "Mark the glue areas and upright arrows"]
  controls = buttons.map(text => css("dialog button", text: text))
    + switches.map(label => role(:switch, label))
  for control in controls {
    tab.press_in(control, "space")
    expect tab.count(css("dialog :focus")) == 1 and not tab.is_visible("Make it fit")
  }

  tab.press("escape")
  expect tab.is_focused("Get the pattern")
}

test "the card has the chosen paper, and keeps its wording when its marks are turned off" {
  carton = Carton(worded(examples.soap))
  (whole, wording) = (Dieline(carton), Lettering(carton).lines())
  tab = open_design(carton.design)
  tab.click("Get the pattern")
  tab.click("US Letter")
  for i, lines in [whole, Dieline { ..whole, glue: [], labels: [] }] {
    tab.click("Print on the card")
    file = tab.downloads()[i]
    expect file.name == "carton-62x30x88mm-card.pdf" and file.text().contains("(Made by hand.)")
    expect file.text() == pdf_file.write_card(lines, wording, :letter, :millimeters)
    tab.click("Mark the glue areas and upright arrows")
  }
}

test "a pattern of several pages has no card, and the dialog names the papers that it fits" {
  tab = open_design(Design { ..examples.soap, width: 70_000, depth: 32_000, height: 95_000 })
  tab.click("Get the pattern")
  expect tab.count(css("#card button")) == 0
    and tab.texts(css("#card p")) == [
      "Print on the card needs a single sheet, and this pattern takes several pages of A4. "
        + "It fits A3 or One sheet.",
    ]
  tab.click("Download PDF")
  expect tab.downloads()[0].text().contains("/Count 2 ")
  tab.click("A3")
  expect tab.texts(css("#card button")) == ["Print on the card"]
}

fn open_perforated(design: Design = examples.soap) -> BrowserTab {
  tab = open_design(design)
  tab.click("Get the pattern")
  tab.click("Perforate the creases")
  tab
}

// The dialog gives this count, and the SVG and the DXF both have those slits and no creases.
fn check_slits(tab: BrowserTab, design: Design, longest: SlitLimit, count: Int) {
  expect tab.texts(css("#slit-count")) == ["There are {count} slits. Cut all of the red lines."]
  carton = Carton(design)
  (lines, lettering) = (Dieline(carton).perforated(longest), Lettering(carton))
  expect lines.slits.size == count and lines.creases.is_empty()

  for kind in ["SVG", "DXF"] { tab.click("Download {kind}") }
  files = tab.downloads().map(it => it.text())
  expect files[files.size - 2..]
    == if tab.is_checked("Mark the glue areas and upright arrows") {
      labeled = labels.make_way(carton, lettering).perforated(longest)
      [svg_file.write(labeled, wording: lettering.lines()), dxf_file.write(lines)]
    } else {
      bare = Dieline { ..lines, glue: [], labels: [] }
      [svg_file.write(bare), dxf_file.write(bare)]
    }
}

test "the dialog counts the slits that both files have, whatever the longest slit" {
  tab = open_perforated()
  expect tab.value("Longest slit") == "6" and not tab.has_text(css("dialog"), "score")
  check_slits(tab, examples.soap, 6000, 104)
  for (longest, count) in [(10, 68), (25, 36), (2, 199)] {
    enter(tab, "Longest slit", "{longest}")
    check_slits(tab, examples.soap, longest * mm, count)
  }
}

test "the slits follow the design, and the marks' switch doesn't affect them" {
  tab = open_perforated()
  for control in ["Close", "Hanging tab", "Get the pattern"] { tab.click(control) }
  hanging = Design { ..examples.soap, has_hang_tab: true }
  check_slits(tab, hanging, 6000, 113)
  tab.click("Mark the glue areas and upright arrows")
  check_slits(tab, hanging, 6000, 113)
}

test "the longest slit outlasts the design, and is in the chosen unit, though the files aren't" {
  tab = open_perforated()
  for control in ["Close", "Sleeve", "in", "Get the pattern"] { tab.click(control) }
  expect tab.is_checked("Perforate the creases") and tab.value("Longest slit") == "0.236"
  enter(tab, "Longest slit", "1/4")
  check_slits(tab, examples.sleeve, 6350, 28)
}

test "a longest slit that's outside the limits, or can't be read, is refused" {
  tab = open_perforated()
  limits = "won’t do. Longest slit has to be from 2 to 25 mm, so it’s still 6 mm."
  for (typed, message) in [
    ("1.9", limits),
    ("26", limits),
    ("long", "can’t be read as a length, so Longest slit is still 6 mm. Try one like “6 mm”."),
  ] {
    enter(tab, "Longest slit", typed)
    expect tab.texts(css("dialog [role=alert]")) == ["“{typed}” {message}"]
    check_slits(tab, examples.soap, 6000, 104)
  }
}

// The soap carton's files, as SHA-256 sums, from the last version that couldn't perforate.
const creased_files = [
  ("Download PDF", "9d8aa0be23d285b238296496235278fe96f8c0d9e6ee634ddec96ab9352a936c"),
  ("Print on the card", "811e7a26f2be014561329cd2f57b37a48f0d8deb3891b9c57f0d1ae3a4ba8c9a"),
  ("Download SVG", "dfc6c179f3643a7b6f8031eb13b007d303f839e6e2ecf34f8684b2de3078b0eb"),
  ("Download DXF", "bea6ea0e64f00218f3794b923da975cd4bed4a403213b9f80f107b11fc33aabe"),
]

test "perforating changes neither PDF, and with its switch off every file is as it was" {
  tab = open_perforated()
  for (button, _) in creased_files[..2] { tab.click(button) }
  expect tab.count(css("#pattern .crease")) == 12 and tab.is_visible("Longest slit")

  tab.click("Perforate the creases")
  expect not tab.is_visible("Longest slit") and not tab.has_text(css("dialog"), "slits")
  expect tab.has_text(css("dialog"), "Set your machine to score the creases")
  for (button, _) in creased_files { tab.click(button) }
  sums = creased_files.map(it => Text(it.1))
  expect tab.downloads().map(it => codec.hex(sha256.sha256(it.text()))) == sums[..2] + sums
}

test "the switch and the length stay while the page is open, and aren't saved, linked or undone" {
  set_time_limit(120s)
  tab = open_page()
  tab.click("Copy a link")
  (link, saved) = (tab.copied(), tab.stored(:local, "design"))
  for control in ["Get the pattern", "Perforate the creases"] { tab.click(control) }
  enter(tab, "Longest slit", "10")
  for control in ["Close", "Copy a link"] { tab.click(control) }
  expect tab.is_disabled("Undo") and tab.copied() == link and tab.stored(:local, "design") == saved

  for control in ["Hanging tab", "Undo", "Get the pattern"] { tab.click(control) }
  for _ in 0..2 { tab.click("Perforate the creases") }
  expect tab.value("Longest slit") == "10"

  tab.reload()
  tab.click("Get the pattern")
  expect not tab.is_checked("Perforate the creases")
  tab.click("Perforate the creases")
  expect tab.value("Longest slit") == "6"
}

test "perforating fits a phone, and a tap on a download takes a length that's only been typed" {
  set_time_limit(120s)
  tab = open_still(width: 340, height: 640, has_touch: true)
  for control in ["Get the pattern", "Perforate the creases"] { tab.tap(control) }
  enter(tab, "Longest slit", "w".repeat(20))
  box = tab.bounding_box(css("dialog"))
  expect box.x >= 0.0
    and box.x + box.width <= 340.0
    and box.y >= 0.0
    and box.y + box.height <= 640.0
  expect not tab.overflows_horizontally(css("dialog"))

  tab.type("Longest slit", "10")
  tab.tap("Download DXF")
  expect tab.downloads().map(it => it.text())
    == [dxf_file.write(Dieline(Carton(examples.soap)).perforated(10 * mm))]
}

test "the files are named in the chosen unit, though the SVG stays in millimeters" {
  tab = open_still()
  tab.click("in")
  files = ["Download PDF", "Print on the card", "Download SVG", "Download DXF"].map(
    button => download(tab, button)
  )
  expect tab.downloads().map(it => it.name)
    == [".pdf", "-card.pdf", ".svg", ".dxf"].map(ending => "carton-2.441x1.181x3.465in{ending}")
  expect files[2].contains(`width="218.25mm"`)
}

test "with slits and no marks, the SVG has only cuts, and the card has its wording and creases" {
  tab = open_still()
  pick_face(tab, "Back")
  enter(tab, "Heading", "Ingredients")
  tab.click("Get the pattern")
  for control in ["Perforate the creases", "Mark the glue areas and upright arrows", "Close"] {
    tab.click(control)
  }

  svg = download(tab, "Download SVG")
  paths = svg.split_text("<path").list()[1..]
  expect paths.size == 106 and paths.count(it => it.contains("Z\"")) == 2
  expect not svg.contains("<text")

  [outside, inside] =
    printer.print(download(tab, "Print on the card")) else panic("a card has two sides")
  expect outside.marks.map(it => if it.ink is :words(words) { words.text } else { "" })
    == ["Lavender Soap", "Ingredients"]

  // Only the footer isn't clipped to the pattern's frame.
  pattern = inside.marks.filter(it => not it.clips.is_empty())
  expect pattern.count(it => it.ink == :line and it.is_dashed) == 12
  expect pattern.count(it => it.ink == :ring) == 2 and pattern.size == 12 + 2
}

test "a pasted heading is cut short with no message, and the dialog doesn't repeat a refused length" {
  tab = open_still()
  tab.press_in("Product name", "ctrl+a")
  tab.paste("Product name", "Lavender & Oatmeal Goat Milk Soap")
  tab.press("enter")
  expect tab.value("Product name") == "Lavender & Oatmeal Goat Milk S" and alerts(tab).is_empty()

  tab.type("Width", "500")
  tab.click("Get the pattern")
  expect alerts(tab).size == 1 and tab.count(css("dialog .trouble, dialog .mistake")) == 0
  tab.click("Download SVG")
  expect tab.downloads().map(it => it.name) == ["carton-62x30x88mm.svg"]
}
