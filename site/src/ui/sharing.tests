import test_tabs { css, open_tab }
import ./steps { enter, open_design, open_page, unusual }

with test_tabs

test "a link opens the same carton in another browser, and only once" {
  tab = open_page()
  enter(tab, "Width", "70")
  enter(tab, "Product name", "Rosé & #1")
  tab.click("Copy a link")
  query = (tab.copied() else "").cut('?').1 else ""
  friend = open_tab("/?{query}", browser: "friend")
  expect friend.value("Width") == "70" and friend.value("Product name") == "Rosé & #1"
  enter(friend, "Width", "75")
  friend.reload()
  expect friend.value("Width") == "75"
}

test "opening a link, and closing its tab, doesn't lose the carton that was being made" {
  tab = open_page()
  enter(tab, "Width", "70")
  open_design(unusual).close()
  tab.reload()
  expect tab.value("Width") == "70"
}

test "a damaged link says so, and leaves the design alone" {
  tab = open_page()
  enter(tab, "Width", "70")
  tab.visit("/?design=%7B%22width%22%3A1%7D")
  expect tab.is_visible("That link is damaged, so its carton couldn’t be opened.")
  expect tab.value("Width") == "70"
}

test "each control sets its own part of the design, and a link holds all of them" {
  tab = open_page()
  for choice in ["Thumb notch", "Heavy card", "Glued top", "Snap lock", "Hanging tab", "Heart"] {
    tab.click(choice)
  }

  tab.click(css("label", text: "Left side"))
  for (field, text) in [
    ("Product name", "Beeswax"), ("Width", "131"), ("Depth", "57"), ("Height", "243"),
    ("Thickness", "0.83"), ("Gap on each side", "1.75"),
    ("Window width", "21"), ("Window height", "33"), ("Shift right", "-6"), ("Shift up", "17"),
  ] {
    enter(tab, field, text)
  }

  tab.click("Copy a link")
  query = url.build_query([url.Param { name: "design", value: json.encode(unusual) }])
  expect (tab.copied() else "").cut('?').1 == query
}
