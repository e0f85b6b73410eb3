import test_tabs { BrowserTab, css, role }
import ./holds { Hold, Pointer, aim }
import ./steps { alerts, enter, open_page, open_still }

with test_tabs

// A hold that's pulled by millimeters of the pattern, in which the soap's window is 36 wide.
fn find(tab: BrowserTab, grip: Str, pointer: Pointer = :mouse) -> Hold {
  tab.resize(1440, 900)
  Hold { ..aim(tab, grip, pointer), scale: tab.bounding_box(css("#window")).width / 36.0 }
}

fn grab(tab: BrowserTab, grip: Str, pointer: Pointer = :mouse) -> Hold {
  hold = find(tab, grip, pointer: pointer)
  hold.press()
  hold
}

fn shift(tab: BrowserTab) -> (Text, Text) { (tab.value("Shift right"), tab.value("Shift up")) }

test "a window is refused while it's dragged over a crease, and cut where it's dropped" {
  tab = open_page()
  hold = grab(tab, "#window")
  hold.pull(-25.0, 0.0)
  expect alerts(tab).size == 1 and tab.count(css(".refused")) == 1

  // The middle of the back is 98.25 mm to the left.
  hold.pull(-93.25, 20.0)
  hold.release()
  hold.pull(-90.0, 15.0)
  expect shift(tab) == ("5", "8")
    and tab.is_checked(role(:radio, "Back"))
    and alerts(tab).is_empty()
}

test "its corner resizes it" {
  tab = open_page()
  find(tab, "#corner").drag(4.0, 5.0)
  expect tab.value("Window width") == "44" and tab.value("Window height") == "30"
}

test "it stays under the pointer when the pattern is zoomed" {
  tab = open_page()
  tab.click("Zoom in")
  find(tab, "#window").drag(6.0, 0.0)
  expect shift(tab) == ("6", "-12")
}

test "Escape puts it back, though the pointer goes on" {
  tab = open_page()
  hold = grab(tab, "#window")
  hold.pull(7.0, 0.0)
  expect shift(tab) == ("7", "-12")
  tab.press("escape")
  hold.pull(9.0, 0.0)
  hold.release()
  expect shift(tab) == ("0", "-12")
}

test "a click doesn't round off a place that was typed" {
  tab = open_page()
  enter(tab, "Shift right", "1.25")
  grab(tab, "#window").release()
  expect shift(tab) == ("1.25", "-12")
}

test "a finger drags it too, and a touch that's interrupted changes nothing" {
  tab = open_still(has_touch: true)
  grab(tab, "#window", pointer: :finger(1)).pull(0.0, 20.0)
  expect shift(tab) == ("0", "8")
  tab.cancel_touch()
  expect shift(tab) == ("0", "-12")
}

test "a pinch that starts on the window doesn't throw it" {
  tab = open_still(has_touch: true)
  middle = aim(tab, "#window", :finger(1))
  upper = Hold { ..middle, y: middle.y - 25.0 }
  lower = Hold { ..middle, y: middle.y + 25.0, pointer: :finger(2) }
  for hold in [upper, lower] { hold.press() }
  upper.pull(0.0, 3.0)
  for hold in [upper, lower] { hold.release() }
  expect shift(tab) == ("0", "-12")
}

test "two fingers on any of its grips change nothing, and one can still drag it afterward" {
  set_time_limit(120s)
  tab = open_still(has_touch: true)
  grips = ["#window", "#corner"].map(grip => aim(tab, grip, :finger(1)))
  for (first, second) in [(0, 0), (0, 1), (1, 0), (1, 1)] {
    holds = [grips[first], Hold { ..grips[second], pointer: :finger(2) }]
    for order in [[0, 1], [1, 0]] {
      for hold in holds { hold.press() }
      for i in order {
        holds[i].pull(0.0, 20.0)
        holds[i].release()
        expect tab.is_disabled("Undo") and shift(tab) == ("0", "-12")
      }
    }
  }

  find(tab, "#window", pointer: :finger(1)).drag(0.0, 20.0)
  expect shift(tab) == ("0", "8")
}

test "a whole drag is one step to undo" {
  tab = open_page()
  hold = grab(tab, "#window")
  for right in [3.0, 5.0, 7.0] { hold.pull(right, 0.0) }
  hold.release()
  tab.click("Undo")
  expect shift(tab) == ("0", "-12") and tab.is_disabled("Undo")
}

test "a drag straight after a length is typed does both, as two steps to undo" {
  tab = open_page()
  tab.type("Window width", "30")
  find(tab, "#window").drag(0.0, 20.0)
  expect tab.value("Window width") == "30" and shift(tab) == ("0", "8")
  tab.click("Undo")
  expect tab.value("Window width") == "30" and shift(tab) == ("0", "-12")
  tab.click("Undo")
  expect tab.value("Window width") == "36" and tab.is_disabled("Undo")

  tab.type("Thickness", "0.6")
  find(tab, "#corner").drag(4.0, 5.0)
  expect ["Thickness", "Window width", "Window height"].map(it => tab.value(it))
    == ["0.6", "44", "30"]
}

test "the pattern holds still, and in view, while a drag brings a notice or ends one" {
  tab = open_page()
  for (right, count) in [(-25.0, 1), (25.0, 0)] {
    hold = grab(tab, "#window")
    mat = tab.bounding_box(css(".mat"))
    hold.pull(right, 0.0)
    expect alerts(tab).size == count and tab.bounding_box(css(".mat")) == mat
    expect count == 0 or tab.bounding_box(css(".trouble")).y >= mat.y + mat.height
    hold.release()
  }
}

test "a drag straight up snaps both shifts to whole millimeters, even in inches" {
  tab = open_page()
  tab.click("in")
  enter(tab, "Shift right", "1/4")
  find(tab, "#window").drag(0.0, 20.0)
  expect shift(tab) == ("0.236", "0.315")
}
