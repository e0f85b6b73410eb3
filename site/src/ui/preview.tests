import test_tabs { BrowserTab, css, open_blank_tab, wait }
import ../wording/samples { ingredients, soap_with }
import ./steps { enter, open_design, open_page }

with test_tabs

const slider = "How far it’s folded"

fn caption(tab: BrowserTab) -> Text { tab.texts(css(".caption")).join("") }
fn shadow(tab: BrowserTab) -> Text? { tab.attribute(css(".shadow"), "d") }

test "the carton folds itself when the page opens, and again on request" {
  tab = open_page()
  wait(1s)
  expect caption(tab) == "Step 1 of 6: Fold the walls, and glue the seam inside."
  expect tab.count(css(".paint-product")) == 0
  wait(10s)
  expect caption(tab) == "Ready for the shelf." and tab.count(css(".paint-product")) == 3
  tab.click("Fold it")
  wait(3500ms)
  tab.click("Pause")
  wait(10s)
  expect caption(tab) == "Step 3 of 6: Close the bottom, and tuck it in."
}

test "the slider takes over from the animation" {
  tab = open_page()
  tab.type(slider, "66")
  wait(5s)
  expect tab.value(slider) == "66" and caption(tab) == "Step 4 of 6: Put your product in."
}

test "a closure can be changed while it's being folded" {
  tab = open_page()
  wait(3500ms)
  tab.click("Open bottom")
  tab.click("Hanging tab")
  wait(10s)
  expect caption(tab) == "Ready for the shelf." and tab.is_visible("Fold it")
}

test "turning only folds the carton when that's asked for" {
  tab = open_page()
  tab.type(slider, "100")
  before = shadow(tab)
  tab.press_in(css("#stage"), "left")
  expect shadow(tab) != before and tab.value(slider) == "100"
  tab.click("Fold as I turn it")
  expect tab.value(slider) == "0"
  for _ in 0..8 { tab.press_in(css("#stage"), "right") }
  expect tab.value(slider) == "51"
}

test "it goes on folding while it's dragged, and stops turning when it's let go" {
  tab = open_page()
  tab.point_at(css("#stage"), 100.0, 100.0)
  tab.pointer_down()
  tab.point_at(css("#stage"), 150.0, 100.0)
  wait(10s)
  expect caption(tab) == "Ready for the shelf."
  before = shadow(tab)
  tab.point_at(css("#stage"), 200.0, 100.0)
  tab.pointer_up()
  after = shadow(tab)
  tab.point_at(css("#stage"), 50.0, 100.0)
  expect after != before and shadow(tab) == after
}

test "someone who asks for less motion gets the closed carton, at rest" {
  tab = open_blank_tab()
  tab.set_reduced_motion(true)
  tab.visit("/")
  expect caption(tab) == "Ready for the shelf." and tab.is_visible("Fold it")
}

test "the product's name is on the front, and can't be seen from behind" {
  tab = open_page()
  tab.type(slider, "100")
  enter(tab, "Product name", " Oat & Honey ")
  expect tab.texts(css("#stage .lettering")) == ["Oat & Honey"]
  for _ in 0..8 { tab.press_in(css("#stage"), "left") }
  expect tab.texts(css("#stage .lettering")).is_empty()
}

test "the preview has the lines that will print, on the faces that are turned this way" {
  tab = open_design(soap_with(:right, ingredients))
  tab.type(slider, "100")
  printed = tab.texts(css("#pattern .lettering"))
  expect printed.has("Ingredients")
    and tab.texts(css("#stage .lettering")).sorted() == printed.sorted()
  enter(tab, "Depth", "25")
  expect tab.texts(css(".lettering")) == ["Lavender Soap", "Lavender Soap"]
}
