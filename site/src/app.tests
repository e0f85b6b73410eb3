import test_tabs { css, open_tab }
import ./ui/steps { enter, enter_small_print, figures, notices, open_still }

with test_tabs

test "the first screen shows a soap carton's pattern and its sizes" {
  tab = open_tab("/")
  expect tab.texts(css(".figures dd"))
    == ["64 × 32 × 90 mm", "65.5 × 34 × 92 mm", "208.25 × 187.5 mm"]
  expect tab.count(css("#pattern .crease")) == 12 and tab.count(css("#pattern .arrow")) == 13
  expect tab.count(css("#pattern .cut")) == 2 and tab.count(css("#pattern .glue")) == 2
}

test "the page fits a phone, a tablet and a laptop" {
  tab = open_tab("/")
  for width in [340, 800, 1100] {
    tab.resize(width, 800)
    expect not tab.overflows_horizontally(css("html"))
  }
}

test "nothing that's clicked or typed at random breaks the page" {
  set_time_limit(120s)
  tab = open_tab("/")
  tab.set_frame_rate(2)
  tab.run_random_steps(60)
}

test "the glue is on the seam's printed side, and lands on the reverse of the right wall" {
  tab = open_tab("/")
  expect tab.attribute(css(".glue:not(.reverse)"), "d") == "M-10.5 -86L-10.5 -4L-0.5 -4L-0.5 -86Z"
  expect tab.attribute(css(".glue.reverse"), "d") == "M184.75 -90L184.75 0L196.75 0L196.75 -90Z"
}

test "the worked example in README.md runs as it's shown" {
  tab = open_still()
  for (field, text) in [
    ("Product name", "Oat Soap"), ("Width", "70"), ("Depth", "25"), ("Height", "80"),
  ] {
    enter(tab, field, text)
  }

  enter_small_print(tab, "Net wt 110 g")
  expect ["Kraft", "Tuck lid", "Reverse tuck"].all(choice => tab.is_checked(choice))
  expect tab.value("Thickness") == "0.5" and tab.value("Gap on each side") == "1"
  expect figures(tab) == ["72 × 27 × 82 mm", "73.5 × 29 × 84 mm", "212.25 × 164.5 mm"]

  enter(tab, "Window width", "70")
  expect notices(tab) == [
    "The window won’t be cut. It would come within 4 mm of the crease between the front and the "
      + "left side, so the fold would buckle.",
  ]
  tab.click("Make it fit")
  expect tab.value("Window width") == "65" and notices(tab).is_empty()

  for control in ["Fold it", "Get the pattern"] { tab.click(control) }
  expect tab.is_checked("A4")
  expect tab.texts(css("#page-count")) == ["It fits on one page of 210 × 297 mm."]
  for button in ["Download PDF", "Print on the card"] { tab.click(button) }
  [pdf, card] = tab.downloads() else panic("two files were asked for")
  expect pdf.name == "carton-70x25x80mm.pdf" and pdf.text().contains("this is 50 mm long")
  expect card.name == "carton-70x25x80mm-card.pdf"
  for words in ["(Oat Soap)", "(Net wt 110 g)"] {
    expect card.text().contains(words) and not pdf.text().contains(words)
  }
}
