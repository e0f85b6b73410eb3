import test_tabs { css, role }
import ./steps { alerts, enter, figures, open_page }

with test_tabs

test "the size, the board and the gap all reach the figures and the creases" {
  tab = open_page()
  enter(tab, "Width", "80")
  enter(tab, "Depth", "40")
  enter(tab, "Height", "120")
  enter(tab, "Gap on each side", "2")
  tab.click("E-flute")
  expect tab.value("Thickness") == "1.5"
  expect figures(tab) == ["84 × 44 × 124 mm", "88.5 × 50 × 130 mm", "283.75 × 262.5 mm"]

  // The front's left crease comes after 87 mm of back and 48.5 mm of side.
  expect tab.count(css("#pattern .crease[d='M135.5 0.75L135.5 -124.75']")) == 1
}

test "an impossible size is explained, and changes nothing" {
  tab = open_page()
  before = figures(tab)
  enter(tab, "Width", "500")
  expect alerts(tab) == ["“500” won’t do. Width has to be from 10 to 400 mm, so it’s still 62 mm."]
  expect tab.value("Width") == "62" and figures(tab) == before
  enter(tab, "Width", "")
  expect alerts(tab) == ["Width has to be from 10 to 400 mm, so it’s still 62 mm."]
  enter(tab, "Width", "70")
  expect alerts(tab).is_empty()
}

test "a size that was refused in millimeters isn't said to be refused in inches" {
  tab = open_page()
  enter(tab, "Width", "3")
  expect alerts(tab).size == 1
  tab.click("in")
  expect alerts(tab).is_empty()
}

fn numbers_in(message: Str) -> List<F64> {
  message.replace("“", "").replace("”", "").split(' ').list().filter_map(it => it.to_float())
}

test "no field ever turns down a number that's within the limits that it gives" {
  set_time_limit(120s)
  tab = open_page()
  for (unit, typed) in [("in", "3"), ("mm", "20")] {
    for field in ["Depth", "Thickness", "Gap on each side", "Window height", "Shift up"] {
      enter(tab, field, typed)
    }

    before = alerts(tab)
    tab.click(unit)
    expect before.size >= 3
    for it in before + alerts(tab) {
      [refused, least, most, _] = numbers_in(it) else panic("a message has four numbers")
      expect refused < least or refused > most
    }
  }
}

test "inches are shown and read, and switching units loses nothing" {
  tab = open_page()
  tab.click("in")
  expect tab.value("Width") == "2.441"
  enter(tab, "Height", "3 1/2")
  expect figures(tab)[0] == "2.52 × 1.26 × 3.579 in"
  tab.click("mm")
  expect figures(tab)[0] == "64 × 32 × 90.9 mm"
}

test "each closure brings its own panels" {
  tab = open_page()
  tab.click("Glued top")
  tab.click("Snap lock")
  expect tab.texts(css("#pattern .name"))[5..]
    == ["Top", "Dust flap", "Dust flap", "Inner flap", "Flap 3", "Flap 2", "Flap 2", "Flap 1"]
  tab.click("Open top")
  tab.click("Open bottom")
  expect tab.texts(css("#pattern .name")) == ["Front", "Left side", "Right side", "Back", "Seam"]
}

test "a hanging tab sets the thumb notch aside, and gives it back" {
  tab = open_page()
  tab.click("Hanging tab")
  expect tab.is_disabled("Thumb notch") and not tab.is_checked("Thumb notch")
  expect tab.count(css("#pattern .cut")) == 4
  tab.click("Hanging tab")
  expect tab.is_checked("Thumb notch") and tab.count(css("#pattern .cut")) == 2
}

test "inches may be written with a hyphen or a fraction's sign" {
  tab = open_page()
  for (field, typed, in_mm) in [
    ("Width", "2-1/2", "63.5"), ("Depth", "2½", "63.5"), ("Height", "2 ½", "63.5"),
    ("Gap on each side", "⅛", "3.18"), ("Shift up", "-1-1/4", "-31.75"),
  ] {
    tab.click("in")
    enter(tab, field, typed)
    tab.click("mm")
    expect tab.value(field) == in_mm
  }
}

test "a thickness may be in points, in either unit" {
  tab = open_page()
  tab.click(each(role(:button, "mm"), role(:button, "in")))
  enter(tab, "Thickness", "18pt")
  expect tab.stored(:local, "design")?.contains(`"thickness":457,`) == true
  enter(tab, "Thickness", "100pt")
  expect alerts(tab) is [message] and message.contains("Thickness has to be from")
}

test "an entry that isn't a length is told so, with one that is, and changes nothing" {
  tab = open_page()
  enter(tab, "Thickness", "300gsm")
  enter(tab, "Width", "900pt")
  expect alerts(tab) == [
    "“900pt” can’t be read as a length, so Width is still 62 mm. Try one like “62 mm”.",
    "“300gsm” can’t be read as a length, so Thickness is still 0.5 mm. "
      + "Try one like “0.5 mm” or “18pt”.",
  ]
  expect tab.is_disabled("Undo")
}

test "every field gives its limits just for a length or a blank, and takes its own example" {
  set_time_limit(120s)
  tab = open_page()
  tab.click("in")
  for field in ["Depth", "Thickness", "Gap on each side", "Window height", "Shift up"] {
    for typed in [" ", "99½", "1e30", "1/0", "mm"] {
      enter(tab, field, typed)
      [message] = tab.texts(css(".mistake")) else panic("just one field has a mistake")
      expect message.contains("has to be from") == (typed is " " | "99½" | "1e30")
      expect message.contains("has to be from") != message.contains("can’t be read as a length")
    }

    advice = tab.texts(css(".mistake"))[0].cut_text("like “").1 else panic("there's no example")
    enter(tab, field, advice.cut_text("”").0)
    expect tab.count(css(".mistake")) == 0
  }
}
