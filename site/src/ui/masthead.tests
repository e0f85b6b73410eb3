import test_tabs
import ./steps { alerts, enter, figures, open_page }

with test_tabs

test "every example opens with nothing refused" {
  tab = open_page()
  for (title, _) in examples.all {
    tab.click(title)
    expect alerts(tab).is_empty()
  }

  expect figures(tab) == ["80 × 26 × 55 mm", "81.5 × 27 × 55 mm", "224.65 × 55 mm"]
}

test "an example clears an old mistake, and Undo brings back the work that it replaced" {
  tab = open_page()
  enter(tab, "Width", "70")
  enter(tab, "Width", "wide")
  tab.click("Candle")
  expect alerts(tab).is_empty() and tab.is_checked("Snap lock")
  tab.click("Undo")
  expect tab.value("Width") == "70"
}
