import test_tabs { open_tab }
import ./steps { enter, open_page }

with test_tabs

test "a link opens the same carton in another browser, and only once" {
  tab = open_page()
  enter(tab, "Width", "70")
  enter(tab, "Product name", "Rosé & #1")
  tab.click("Copy a link")
  query = (tab.copied() else "").cut('?').1 else ""
  friend = open_tab("/?{query}", browser: "friend")
  expect friend.value("Width") == "70" and friend.value("Product name") == "Rosé & #1"
  enter(friend, "Width", "75")
  friend.reload()
  expect friend.value("Width") == "75"
}

test "a damaged link says so, and leaves the design alone" {
  tab = open_page()
  enter(tab, "Width", "70")
  tab.visit("/?design=%7B%22width%22%3A1%7D")
  expect tab.is_visible("That link is damaged, so its carton couldn’t be opened.")
  expect tab.value("Width") == "70"
}
