import test_tabs { BrowserTab, css }
import ../carton/design { Design, Wording }
import ../examples
import ../wording/samples { french, ingredients, soap_with, weight }
import ./steps { alerts, enter, enter_small_print, notices, open_design, open_page, pick_face }

with test_tabs

fn printed(tab: BrowserTab) -> List<Text> { tab.texts(css("#pattern .lettering")) }

test "a side is said to be printed smaller, and then to be blank, until its wording fits" {
  tab = open_design(soap_with(:right, ingredients))
  expect notices(tab) == ["The right side is printed at 6.5 points, since 8 won’t fit."]
  enter(tab, "Depth", "25")
  expect notices(tab)
    == ["The right side is left blank. Its wording doesn’t fit, even at 6 points."]
  expect printed(tab) == ["Lavender Soap"]
  pick_face(tab, "Right")
  enter(tab, "Heading", "")
  expect notices(tab).is_empty() and printed(tab).size == 1 + 9
}

test "a tuck's warning and the wording's reason show together" {
  tab = open_page()
  tab.click("Thumb notch")
  enter_small_print(tab, weight)
  enter(tab, "Shift up", "0")
  enter(tab, "Window height", "76")
  expect notices(tab) == [
    "The top tuck will hide 7.25 mm of the window.",
    "The front is left blank. Its wording doesn’t fit, even at 6 points.",
  ]
  enter(tab, "Window height", "100")
  expect notices(tab) is [refusal] and refusal.starts_with("The window won’t be cut.")
  expect printed(tab) == ["Lavender Soap", weight]
}

test "an end that can't carry its wording keeps it, and an empty end gets no message" {
  tab = open_design(soap_with(:bottom, Wording { heading: "Lavender" }))
  tab.click("Open top")
  tab.click("Snap lock")
  expect notices(tab) == ["The bottom is left blank. A snap lock can’t carry wording."]
  expect printed(tab) == ["Lavender Soap"]
  tab.click("Open bottom")
  expect notices(tab) == ["The bottom is left blank. That end is open, so it can’t carry wording."]
  tab.click("Glued bottom")
  expect notices(tab).is_empty() and printed(tab) == ["Lavender Soap", "Lavender"]
}

test "the first character that can't be printed is shown" {
  tab = open_page()
  pick_face(tab, "Back")
  for (character, shown) in [("🧼", "“🧼” (U+1F9FC)"), ("ł", "“ł” (U+0142)")] {
    enter_small_print(tab, "{french} {character} ✓")
    expect printed(tab) == ["Lavender Soap"]
      and notices(tab) == [
        "The back is left blank. {shown} is outside the Western European characters that can be printed.",
      ]
  }
}

test "notices never cover the pattern, however many there are and however tall it is" {
  var design = Design { ..examples.soap, height: 300_000, wants_thumb_notch: false }
  design.window.up = 125_000
  for face in Face.all { design.set_wording(face, Wording { heading: "🧼" }) }
  tab = open_design(design)
  expect alerts(tab).size == 7
  for width in [340, 800, 1100] {
    tab.resize(width, 700)
    (mat, shelf) = (tab.bounding_box(css(".mat")), tab.bounding_box(css(".notices")))
    expect mat.height > 200.0 and mat.y + mat.height <= shelf.y
    expect shelf.y + shelf.height <= tab.bounding_box(css(".legend")).y
    expect not tab.overflows_horizontally(css("html"))
  }
}
