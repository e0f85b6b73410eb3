import test_tabs { BrowserTab, css }
import ../carton/design { Design, WindowPlan }
import ../examples { soap }
import ./steps { alerts, enter, notices, open_design, open_page }

with test_tabs

fn is_cut(tab: BrowserTab) -> Bool { tab.count(css("#pattern .cut")) == 2 }

fn is_refused(tab: BrowserTab, reason: Str) -> Bool {
  alerts(tab) == ["The window won’t be cut. It would {reason}."] and not is_cut(tab)
}

test "a window across a crease is refused, and can be made to fit" {
  tab = open_page()
  enter(tab, "Window width", "70")
  expect is_refused(
    tab,
    "cross the crease between the front and the left side, so the fold would buckle",
  )
  tab.click("Make it fit")
  expect tab.value("Window width") == "57" and is_cut(tab) and alerts(tab).is_empty()
}

test "a window across the seam's glue is refused" {
  tab = open_page()
  enter(tab, "Window width", "20")
  tab.click(css("label", text: "Right side"))
  expect is_refused(tab, "cross the glue area on the right side, so the joint wouldn’t hold")
  tab.click(css("label", text: "Left side"))
  expect is_cut(tab)
}

test "a window is refused when the carton shrinks round it, and comes back when it grows" {
  tab = open_page()
  enter(tab, "Height", "66")
  expect is_refused(
    tab,
    "come within 4 mm of the crease between the front and the bottom, so the fold would buckle",
  )
  enter(tab, "Height", "70")
  expect is_cut(tab)
}

test "a wall that's too small says so, and turning the window off ends the warning" {
  tab = open_page()
  enter(tab, "Depth", "10")
  tab.click(css("label", text: "Right side"))
  expect tab.is_visible("This wall is too small for any window.")
    and not tab.is_visible("Make it fit")
  tab.click("Window")
  expect alerts(tab).is_empty() and not is_cut(tab)
}

test "the window is cut where its numbers say" {
  tab = open_page()
  tab.click("Heart")
  enter(tab, "Shift right", "-3")
  enter(tab, "Shift up", "5")

  // The middle of the front is at (131, 45), and the tip is 20 mm below the middle of the heart.
  expect tab.count(css("#pattern .cut[d$='L128 -30Z']")) == 1
}

test "with any closures, a window on any wall is warned of just the tucks that go behind it" {
  set_time_limit(120s)
  tab = open_page()
  tab.click("Thumb notch")
  for (field, text) in [("Depth", "40"), ("Window width", "5"), ("Window height", "60")] {
    enter(tab, field, text)
  }

  // The window goes from 16 to 76 mm up a space of 90 mm, and each tuck takes 19.25 mm of that.
  enter(tab, "Shift right", "-8")
  enter(tab, "Shift up", "1")
  top = "The top tuck will hide 5.25 mm of the window."
  bottom = "The bottom tuck will hide 3.25 mm of the window."
  steps: List<(Text, Text, Text)> = [
    ("Reverse tuck", top, bottom),
    ("Hanging tab", bottom, top),
    ("Straight tuck", "", "{top} {bottom}"),
    ("Hanging tab", "{top} {bottom}", ""),
    ("Glued top", bottom, ""),
    ("Snap lock", "", ""),
    ("Tuck lid", top, ""),
  ]

  for (choice, in_front, at_back) in steps {
    tab.click(choice)
    seen = ["Front", "Back", "Left side", "Right side"].map(wall => {
      tab.click(css("label", text: wall))
      alerts(tab).join("|")
    })

    expect seen == [in_front, at_back, "", ""]
  }
}

test "the soap's window is hidden a little whenever the bottom tuck goes behind its wall" {
  tab = open_page()
  tab.click(css("label", text: each("Straight tuck", "Back", "Hanging tab")))
  expect alerts(tab) == ["The bottom tuck will hide 1.25 mm of the window."]
  enter(tab, "Shift up", "-10.75")
  expect alerts(tab).is_empty()
}

fn window_size(tab: BrowserTab) -> (Text, Text) {
  (tab.value("Window width"), tab.value("Window height"))
}

// On these low cartons, the window leaves no room for the product's name.
const front_is_blank = "The front is left blank. Its wording doesn’t fit, even at 6 points."

fn each_tuck_hides(tab: BrowserTab, figure: Str) -> Bool {
  hides = "tuck will hide {figure} of the window."
  alerts(tab) == ["The top {hides} The bottom {hides}", front_is_blank] and is_cut(tab)
}

test "a refused window has no warning, and is shrunk to fit between two tucks" {
  tab = open_design(Design {
    ..soap,
    width: 85_000,
    depth: 25_000,
    height: 55_000,
    bottom: :straight_tuck,
  })

  expect is_refused(tab, "cross the edge of the front, so its frame would be broken")
  tab.click("Make it fit")
  expect window_size(tab) == ("36", "33") and is_cut(tab) and alerts(tab) == [front_is_blank]
  tab.click("Thumb notch")
  enter(tab, "Window height", "40")
  enter(tab, "Shift up", "0")
  expect each_tuck_hides(tab, "3.25 mm") and tab.is_visible("Make it fit")
}

test "with no room between the tucks, only a refused window can be made to fit" {
  tab = open_design(Design {
    ..soap,
    height: 20_000,
    clearance: 0,
    bottom: :straight_tuck,
    wants_thumb_notch: false,
    window: WindowPlan { height: 6000, up: 0 },
  })

  expect each_tuck_hides(tab, "1.25 mm") and not tab.is_visible("Make it fit")
  expect not tab.is_visible("This wall is too small for any window.")
  enter(tab, "Window height", "40")
  expect not is_cut(tab)
  tab.click("Make it fit")
  expect window_size(tab) == ("36", "14") and each_tuck_hides(tab, "5.25 mm")
}

test "a window on a tab's glue is moved down to fit, and keeps its size" {
  tab = open_page()
  tab.click("Hanging tab")
  tab.click(css("label", text: "Back"))
  enter(tab, "Shift up", "30")
  expect alerts(tab) == [
    "The window won’t be cut. It would cross the glue area on the back, so the joint wouldn’t hold.",
  ]
  tab.click("Make it fit")
  expect window_size(tab) == ("36", "40") and notices(tab).is_empty()
  expect tab.value("Shift right") == "0" and tab.value("Shift up") == "10.5"
}
