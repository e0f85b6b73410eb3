import test_tabs { css }
import ./steps { alerts, enter, figures, open_page }

with test_tabs

test "every example opens with nothing refused" {
  tab = open_page()
  for (title, _) in examples.all {
    tab.click(title)
    expect alerts(tab).is_empty()
  }

  expect figures(tab) == ["80 × 26 × 55 mm", "81.5 × 27 × 55 mm", "224.65 × 55 mm"]
}

test "an example clears an old mistake, and Undo brings back the work that it replaced" {
  tab = open_page()
  enter(tab, "Width", "70")
  enter(tab, "Width", "wide")
  tab.click("Candle")
  tab.click("Replace it")
  expect alerts(tab).is_empty() and tab.is_checked("Snap lock")
  tab.click("Undo")
  expect tab.value("Width") == "70"
}

test "an example asks before it replaces a carton of one's own, but not another example" {
  tab = open_page()
  enter(tab, "Width", "70")
  tab.click("Candle")
  expect tab.texts(css("dialog button")) == ["Keep mine", "Copy a link to mine", "Replace it"]
  expect tab.has_text(css("dialog"), "This example has a carton for a product of 78 × 78 × 92 mm.")
  tab.click("Keep mine")
  tab.reload()
  expect tab.value("Width") == "70"
  tab.click("Candle")
  tab.click("Replace it")
  expect tab.value("Width") == "78"
  tab.click("Tea")
  expect tab.count(css("dialog")) == 0 and tab.value("Height") == "110"
}
