import test_tabs { css, open_tab }
import ../carton/design { Face, Wording }
import ./steps { enter, link_to, open_design, open_page, unusual }

with test_tabs

test "a link opens the same carton in another browser, and only once" {
  tab = open_page()
  enter(tab, "Width", "70")
  enter(tab, "Product name", "Rosé & #1")
  tab.click("Copy a link")
  query = (tab.copied() else "").cut('?').1 else ""
  friend = open_tab("/?{query}", browser: "friend")
  expect friend.value("Width") == "70" and friend.value("Product name") == "Rosé & #1"
  enter(friend, "Width", "75")
  friend.reload()
  expect friend.value("Width") == "75"
}

test "opening a link, and closing its tab, doesn't lose the carton that was being made" {
  tab = open_page()
  enter(tab, "Width", "70")
  open_design(unusual).close()
  tab.reload()
  expect tab.value("Width") == "70"
}

test "a link asks before it replaces a carton, which can be copied first, and comes back by Undo" {
  tab = open_page()
  enter(tab, "Width", "70")
  tab.visit(link_to(unusual))
  tab.reload()
  expect tab.has_text(css("dialog"), "a product of 131 × 57 × 243 mm.")
  tab.click("Copy a link to mine")
  expect tab.copied()?.ends_with(link_to(Design { ..examples.soap, width: 70_000 })) == true
  tab.click("Replace it")
  expect tab.value("Width") == "131" and tab.address() == "/"
  tab.click("Undo")
  expect tab.value("Width") == "70"
}

test "a link that's turned down doesn't ask again" {
  tab = open_page()
  enter(tab, "Width", "70")
  tab.visit(link_to(unusual))
  tab.click("Keep mine")
  tab.reload()
  expect tab.count(css("dialog")) == 0 and tab.value("Width") == "70"
}

test "a link doesn't ask if it replaces an example, or the same carton" {
  tab = open_page()
  tab.click("Candle")
  for _ in 0..2 {
    tab.visit(link_to(unusual))
    expect tab.count(css("dialog")) == 0 and tab.value("Width") == "131"
  }
}

test "a damaged link says so, and leaves the design alone" {
  tab = open_page()
  enter(tab, "Width", "70")
  tab.visit("/?design=%7B%22width%22%3A1%7D")
  expect tab.is_visible("That link is damaged, so its carton couldn’t be opened.")
  expect tab.value("Width") == "70"
}

test "each control sets its own part of the design, and a link holds all of them" {
  tab = open_page()
  for choice in ["Thumb notch", "Heavy card", "Glued top", "Snap lock", "Hanging tab", "Heart"] {
    tab.click(choice)
  }

  tab.click(css("label", text: "Left side"))
  for (field, text) in [
    ("Product name", "Beeswax"), ("Width", "131"), ("Depth", "57"), ("Height", "243"),
    ("Thickness", "0.83"), ("Gap on each side", "1.75"),
    ("Window width", "21"), ("Window height", "33"), ("Shift right", "-6"), ("Shift up", "17"),
  ] {
    enter(tab, field, text)
  }

  tab.click("Copy a link")
  query = url.build_query([url.Param { name: "design", value: json.encode(unusual) }])
  expect (tab.copied() else "").cut('?').1 == query
}

test "each example asks just when a link to it does, even if another tab has only just saved" {
  set_time_limit(120s)
  tab = open_page()
  for i, (title, example) in examples.all {
    other = examples.all[(i + 1) % examples.all.size].1
    for (kept, is_own) in [(Design { ..example, name: "Mine" }, true), (other, false)] {
      for is_link in [false, true] {
        tab.store(:local, "design", json.encode(kept), is_heard: false)
        if is_link { tab.visit(link_to(example)) } else { tab.click(title) }
        expect tab.is_visible("Replace your carton?") == is_own
        tab.press("escape")
        expect tab.stored(:local, "design") == json.encode(if is_own { kept } else { example })
      }
    }
  }
}

test "a link holds the most wording that there can be, and sends none of it to the host" {
  var full = examples.soap
  wording = Wording { heading: "€".repeat(30), small_print: "€+%41 #&é\n".repeat(60), size: 48 }
  for face in Face.all { full.set_wording(face, wording) }
  tab = open_page()
  tab.store(:local, "design", json.encode(full))
  tab.click("Copy a link")
  (address, some(fragment)) = (tab.copied() else "").cut('#') else panic("the link has no fragment")
  expect not address.has('?')

  friend = open_tab("/#{fragment}", browser: "friend")
  expect friend.stored(:local, "design") == json.encode(full) and friend.address() == "/"

  // Pasted into a tab that already has the page, such a link doesn't load it again.
  enter(tab, "Width", "70")
  tab.visit("/#{fragment}")
  tab.click("Replace it")
  expect tab.value("Width") == "62" and tab.address() == "/"
}
