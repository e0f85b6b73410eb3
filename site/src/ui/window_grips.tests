import test_tabs { BrowserTab, css, role }
import ./steps { alerts, enter, open_page, open_still }

with test_tabs

// Where the middle of a grip is on the mat, and how many pixels make a millimeter.
data Hold { x: F64, y: F64, scale: F64 }

fn find(tab: BrowserTab, grip: Str) -> Hold {
  (mat, box) = (tab.bounding_box(css(".mat")), tab.bounding_box(css(grip)))
  Hold {
    x: box.x + box.width / 2.0 - mat.x,
    y: box.y + box.height / 2.0 - mat.y,
    scale: tab.bounding_box(css("#window")).width / 36.0,
  }
}

fn grab(tab: BrowserTab, grip: Str) -> Hold {
  tab.resize(1440, 900)
  hold = find(tab, grip)
  pull(tab, hold, 0.0, 0.0)
  tab.pointer_down()
  hold
}

fn pull(tab: BrowserTab, hold: Hold, right: F64, up: F64) {
  tab.point_at(css(".mat"), hold.x + right * hold.scale, hold.y - up * hold.scale)
}

fn shift(tab: BrowserTab) -> (Text, Text) { (tab.value("Shift right"), tab.value("Shift up")) }

test "a window is refused while it's dragged over a crease, and cut where it's dropped" {
  tab = open_page()
  hold = grab(tab, "#window")
  pull(tab, hold, -25.0, 0.0)
  expect alerts(tab).size == 1 and tab.count(css(".refused")) == 1

  // The middle of the back is 98.25 mm to the left.
  pull(tab, hold, -93.25, 20.0)
  tab.pointer_up()
  pull(tab, hold, -90.0, 15.0)
  expect shift(tab) == ("5", "8")
    and tab.is_checked(role(:radio, "Back"))
    and alerts(tab).is_empty()
}

test "its corner resizes it" {
  tab = open_page()
  pull(tab, grab(tab, "#corner"), 4.0, 5.0)
  tab.pointer_up()
  expect tab.value("Window width") == "44" and tab.value("Window height") == "30"
}

test "it stays under the pointer when the pattern is zoomed" {
  tab = open_page()
  tab.click("Zoom in")
  pull(tab, grab(tab, "#window"), 6.0, 0.0)
  tab.pointer_up()
  expect shift(tab) == ("6", "-12")
}

test "Escape puts it back, though the pointer goes on" {
  tab = open_page()
  hold = grab(tab, "#window")
  pull(tab, hold, 7.0, 0.0)
  expect shift(tab) == ("7", "-12")
  tab.press("escape")
  pull(tab, hold, 9.0, 0.0)
  tab.pointer_up()
  expect shift(tab) == ("0", "-12")
}

test "a click doesn't round off a place that was typed" {
  tab = open_page()
  enter(tab, "Shift right", "1.25")
  _ = grab(tab, "#window")
  tab.pointer_up()
  expect shift(tab) == ("1.25", "-12")
}

test "a finger drags it too, and a touch that's interrupted changes nothing" {
  tab = open_still(has_touch: true)
  hold = find(tab, "#window")
  tab.finger_down(css(".mat"), hold.x, hold.y)
  tab.finger_move(css(".mat"), hold.x, hold.y - 20.0 * hold.scale)
  expect shift(tab) == ("0", "8")
  tab.cancel_touch()
  expect shift(tab) == ("0", "-12")
}

test "a pinch that starts on the window doesn't throw it" {
  tab = open_still(has_touch: true)
  hold = find(tab, "#window")
  tab.finger_down(css(".mat"), hold.x, hold.y - 25.0)
  tab.finger_down(css(".mat"), hold.x, hold.y + 25.0, finger: 2)
  tab.finger_move(css(".mat"), hold.x, hold.y - 28.0)
  tab.finger_up()
  tab.finger_up(finger: 2)
  expect shift(tab) == ("0", "-12")
}

test "two fingers on any of its grips change nothing, and one can still drag it afterward" {
  set_time_limit(120s)
  (tab, mat) = (open_still(has_touch: true), css(".mat"))
  grips = [find(tab, "#window"), find(tab, "#corner")]
  for (first, second) in [(0, 0), (0, 1), (1, 0), (1, 1)] {
    holds = [grips[first], grips[second]]
    for order in [[0, 1], [1, 0]] {
      for i, hold in holds { tab.finger_down(mat, hold.x, hold.y, finger: i + 1) }
      for i in order {
        tab.finger_move(mat, holds[i].x, holds[i].y - 20.0, finger: i + 1)
        tab.finger_up(finger: i + 1)
        expect tab.is_disabled("Undo") and shift(tab) == ("0", "-12")
      }
    }
  }

  tab.finger_down(mat, grips[0].x, grips[0].y)
  tab.finger_move(mat, grips[0].x, grips[0].y - 20.0 * grips[0].scale)
  tab.finger_up()
  expect shift(tab) == ("0", "8")
}

test "a whole drag is one step to undo" {
  tab = open_page()
  hold = grab(tab, "#window")
  for right in [3.0, 5.0, 7.0] { pull(tab, hold, right, 0.0) }
  tab.pointer_up()
  tab.click("Undo")
  expect shift(tab) == ("0", "-12") and tab.is_disabled("Undo")
}

test "a drag straight after a length is typed does both, as two steps to undo" {
  tab = open_page()
  tab.type("Window width", "30")
  pull(tab, grab(tab, "#window"), 0.0, 20.0)
  tab.pointer_up()
  expect tab.value("Window width") == "30" and shift(tab) == ("0", "8")
  tab.click("Undo")
  expect tab.value("Window width") == "30" and shift(tab) == ("0", "-12")
  tab.click("Undo")
  expect tab.value("Window width") == "36" and tab.is_disabled("Undo")

  tab.type("Thickness", "0.6")
  pull(tab, grab(tab, "#corner"), 4.0, 5.0)
  tab.pointer_up()
  expect ["Thickness", "Window width", "Window height"].map(it => tab.value(it))
    == ["0.6", "44", "30"]
}

test "the pattern holds still, and in view, while a drag brings a notice or ends one" {
  tab = open_page()
  for (right, count) in [(-25.0, 1), (25.0, 0)] {
    hold = grab(tab, "#window")
    mat = tab.bounding_box(css(".mat"))
    pull(tab, hold, right, 0.0)
    expect alerts(tab).size == count and tab.bounding_box(css(".mat")) == mat
    expect count == 0 or tab.bounding_box(css(".trouble")).y >= mat.y + mat.height
    tab.pointer_up()
  }
}

test "a drag straight up snaps both shifts to whole millimeters, even in inches" {
  tab = open_page()
  tab.click("in")
  enter(tab, "Shift right", "1/4")
  pull(tab, grab(tab, "#window"), 0.0, 20.0)
  tab.pointer_up()
  expect shift(tab) == ("0.236", "0.315")
}
