import test_tabs { BrowserTab, css }
import ../units { Unit }
import ./steps { alerts, download, enter, figures, open_page, open_still }

with test_tabs

data Field { label: Str, least: Int, most: Int, step: Int }

const fields = [
  Field { label: "Width", least: 10_000, most: 400_000, step: 1000 },
  Field { label: "Depth", least: 10_000, most: 400_000, step: 1000 },
  Field { label: "Height", least: 10_000, most: 400_000, step: 1000 },
  Field { label: "Thickness", least: 200, most: 2000, step: 50 },
  Field { label: "Gap on each side", least: 0, most: 5000, step: 250 },
  Field { label: "Window width", least: 5000, most: 400_000, step: 1000 },
  Field { label: "Window height", least: 5000, most: 400_000, step: 1000 },
  Field { label: "Shift right", least: -400_000, most: 400_000, step: 1000 },
  Field { label: "Shift up", least: -400_000, most: 400_000, step: 1000 },
  Field { label: "Longest slit", least: 2000, most: 25_000, step: 1000 },
]

fn length_in(tab: BrowserTab, field: Field, unit: Unit) -> Int {
  unit.read(tab.value(field.label)) else panic("the field has no length")
}

test "each press of an arrow key steps from what's in the field, and that's what is kept" {
  set_time_limit(240s)
  (tab, unit) = (open_still(), each(Unit.millimeters, Unit.inches))
  tab.click(unit.symbol)
  for i, field in fields {
    if field.label == "Longest slit" {
      for control in ["Get the pattern", "Perforate the creases"] { tab.click(control) }
    }

    (key, by) = if i % 2 == 0 { ("up", field.step) } else { ("down", -field.step) }
    (behind, ahead) = if by > 0 { (field.least, field.most) } else { (field.most, field.least) }
    saved = length_in(tab, field, unit)
    enter(tab, field.label, "none")

    // These step onto the saved length, in from outside the limits, and then twice against a limit.
    for typed in [saved - by, behind - by, ahead + by, ahead - by] {
      tab.type(field.label, unit.number(typed))
      for _ in 0..2 {
        wanted = (length_in(tab, field, unit) + by).clamp(field.least, field.most)
        tab.press(key)
        expect tab.value(field.label) == unit.number(wanted) and tab.count(css(".mistake")) == 0
      }
    }

    // Leaving the field changes nothing, and a refusal then shows what's really kept.
    shown = tab.value(field.label)
    tab.press("tab")
    enter(tab, field.label, "none")
    expect tab.value(field.label) == shown
    enter(tab, field.label, unit.number(saved))
    expect length_in(tab, field, unit) == saved
  }
}

test "the arrow keys step from what's typed, and stop at the limit" {
  tab = open_page()
  tab.type("Depth", "11.5")
  tab.press("down")
  expect tab.value("Depth") == "10.5"
  tab.press("down")
  expect tab.value("Depth") == "10" and figures(tab)[0] == "64 × 12 × 90 mm"
}

test "an arrow key goes on past the saved length, and the figures and the file follow it" {
  tab = open_still()
  tab.type("Width", "61")
  for width in 62..=66 {
    tab.press("up")
    expect tab.value("Width") == "{width}"
  }

  expect figures(tab)[0] == "68 × 32 × 90 mm"
  expect download(tab, "Download SVG").contains(`width="226.25mm"`)
  expect tab.downloads()[0].name == "carton-66x30x88mm.svg"
}

test "it does so downward, in other fields, and at a limit" {
  tab = open_still()
  for (field, typed, key, presses, wanted) in [
    ("Width", "63", "down", 3, "60"),
    ("Thickness", "0.45", "up", 2, "0.55"),
    ("Shift up", "-11", "down", 2, "-13"),
  ] {
    tab.type(field, typed)
    for _ in 0..presses { tab.press(key) }
    expect tab.value(field) == wanted
  }

  enter(tab, "Width", "400")
  tab.type("Width", "399")
  for _ in 0..2 { tab.press("up") }
  expect tab.value("Width") == "400" and figures(tab)[0] == "402 × 32 × 90 mm"
}

test "an arrow key steps from the saved length only if what's in the field can't be read" {
  tab = open_still()
  for (typed, wanted) in [("", "63"), ("wide", "64"), ("9e15", "400")] {
    tab.type("Width", typed)
    tab.press("up")
    expect tab.value("Width") == wanted
  }
}

test "an arrow key stops at the limit, even from the lowest length that can be read" {
  tab = open_still()
  tab.type("Width", "-9223372036854775")
  tab.press("down")
  expect tab.value("Width") == "10"
}

test "an entry counts after an arrow key, even if it's what the field had at first" {
  tab = open_still()
  tab.type("Width", "70")
  tab.press("up")
  enter(tab, "Width", "62")
  expect figures(tab)[0] == "64 × 32 × 90 mm"
}

test "leaving a field after an arrow key adds no step to undo" {
  tab = open_still()
  tab.click("in")
  tab.type("Width", "3")
  tab.press("up")
  tab.click("Undo")
  expect tab.value("Width") == "2.441" and tab.is_disabled("Undo")
}

test "a refusal stays until the next entry is finished, but Longest slit's goes on typing" {
  tab = open_still()
  enter(tab, "Width", "5")
  tab.type("Width", "70")
  expect alerts(tab) == ["“5” won’t do. Width has to be from 10 to 400 mm, so it’s still 62 mm."]
  tab.press("enter")
  expect alerts(tab).is_empty()

  for control in ["Get the pattern", "Perforate the creases"] { tab.click(control) }
  enter(tab, "Longest slit", "30")
  expect tab.count(css("dialog [role=alert]")) == 1
  tab.type("Longest slit", "10")
  expect tab.count(css("dialog [role=alert]")) == 0
  expect tab.texts(css("#slit-count")) == ["There are 108 slits. Cut all of the red lines."]
}

test "Size keeps its refusal when the unit changes, and has no arrow keys" {
  tab = open_still()
  refusal = "“30” won’t do. Size has to be from 6 to 24 points, in halves, so it’s still 8."
  enter(tab, "Size", "30")
  enter(tab, "Width", "5")
  expect alerts(tab).size == 2
  tab.click("in")
  expect alerts(tab) == [refusal]
  tab.press_in("Size", each("up", "down"))
  expect tab.value("Size") == "8" and tab.is_disabled("Undo") and alerts(tab) == [refusal]
}

test "Size's refusal outlasts typing, and goes once the size is changed some other way" {
  tab = open_still()
  enter(tab, "Size", "9")
  enter(tab, "Size", " ")
  tab.type("Size", "9")
  expect alerts(tab) == ["Size has to be from 6 to 24 points, in halves, so it’s still 9."]
  enter(tab, "Size", "big")
  expect tab.attribute("Size", "aria-invalid") == "true"
  tab.click("Undo")
  expect tab.value("Size") == "8" and alerts(tab).is_empty()
}
