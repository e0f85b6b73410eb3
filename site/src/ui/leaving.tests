import random
import test_tabs { BrowserTab, css, role, wait }
import ./holds { Pointer, aim }
import ./steps { alerts, enter, figures, open_still }

with test_tabs

// A click holds the button down for a moment, as a hand does.
fn click_or_tap(tab: BrowserTab, target: Str, has_touch: Bool) {
  if has_touch {
    box = tab.bounding_box(target)
    tab.finger_down(target, box.width / 2.0, box.height / 2.0)
    tab.finger_up()
  } else {
    tab.hover(target)
    tab.pointer_down()
    wait(100ms)
    tab.pointer_up()
  }
}

test "a click or a tap counts, though the entry that it finishes ends a refusal" {
  set_time_limit(120s)
  has_touch = each(false, true)
  tab = open_still(width: if has_touch { 390 } else { 1440 }, has_touch: has_touch)
  for (field, wrong, right, tile) in [
    ("Width", "5", "70", "Glued top"),
    ("Thickness", "3", "0.6", "Snap lock"),
    ("Size", "30", "9", "Heavy card"),
  ] {
    enter(tab, field, wrong)
    expect alerts(tab).size == 1
    tab.type(field, right)
    click_or_tap(tab, role(:radio, tile), has_touch)
    expect tab.value(field) == right and tab.is_checked(tile) and alerts(tab).is_empty()
  }

  expect tab.value("Thickness") == "0.7"
}

test "a click or a tap counts, though the entry that it finishes is refused" {
  has_touch = each(false, true)
  tab = open_still(width: if has_touch { 390 } else { 1440 }, has_touch: has_touch)
  tab.type("Width", "5")
  click_or_tap(tab, role(:radio, "Glued top"), has_touch)
  expect tab.is_checked("Glued top")
  expect alerts(tab) == ["“5” won’t do. Width has to be from 10 to 400 mm, so it’s still 62 mm."]
}

// Two browsers get the same steps, but only `careful` has each entry finished before the next.
data Pair { hasty: BrowserTab, careful: BrowserTab }

fn open_pair(width: Int, has_touch: Bool) -> Pair {
  Pair {
    hasty: open_still(width: width, has_touch: has_touch, browser: "hasty"),
    careful: open_still(width: width, has_touch: has_touch, browser: "careful"),
  }
}

fn Pair.both(self) -> List<BrowserTab> { [@hasty, @careful] }

fn Pair.type(self, field: Str, text: Str) {
  for tab in @both() {
    tab.press_in(css("[aria-label='{field}']"), "ctrl+a")
    tab.paste(css("[aria-label='{field}']"), text)
  }

  @careful.focus(css("#stage"))
}

fn Pair.check_alike(self) {
  expect @hasty.stored(:local, "design") == @careful.stored(:local, "design")
  expect @hasty.screen() == @careful.screen()
  expect @hasty.is_disabled("Redo") == @careful.is_disabled("Redo")
}

// Each of these brings a message that moves other things, and then ends it.
const moving_entries = [
  ("Width", "5", "70"),
  ("Thickness", "thick", "0.6"),
  ("Size", "30", "9"),
  ("Small print", "x".repeat(601), "Almond"),
  ("Product name", "Mydło", "Soap"),
  ("Window width", "90", "30"),
]

test "whatever is clicked or tapped, it's as if the entry had been finished first" {
  set_time_limit(240s)
  (width, has_touch) = each((1440, false), (800, false), (390, true))
  pair = open_pair(width, has_touch)
  var targets = ["E-flute", "Open top", "Snap lock", "Oval"].map(it => role(:radio, it)) + [
    role(:switch, "Hanging tab"), css("label", text: "Fold as I turn it"), role(:tab, "Back"),
    role(:button, "Zoom in"), role(:button, "Zoom in"), role(:button, "Undo"),
    role(:button, "Copy a link"), role(:field, "Shift up"),
  ]
  var rng = random.new(width)
  rng.shuffle(edit targets)
  for i, target in targets {
    (field, wrong, right) = moving_entries[i / 2]
    pair.type(field, if i % 2 == 0 { wrong } else { right })
    for tab in pair.both() { click_or_tap(tab, target, has_touch) }
    pair.check_alike()
    expect pair.hasty.is_focused(target) == pair.careful.is_focused(target)
    expect pair.hasty.is_disabled("Zoom out") == pair.careful.is_disabled("Zoom out")
  }
}

test "a button that depends on the entry does what it would after it" {
  set_time_limit(120s)
  has_touch = each(false, true)
  pair = open_pair(1440, has_touch)
  for (typed, button) in [("30", "Undo"), ("31", "Redo")] {
    pair.type("Window width", typed)
    for tab in pair.both() {
      click_or_tap(tab, css("[aria-label={button}] svg"), has_touch)
    }

    pair.check_alike()
  }

  for tab in pair.both() { enter(tab, "Window width", "90") }
  pair.type("Window height", "15")
  for tab in pair.both() { click_or_tap(tab, role(:button, "Make it fit"), has_touch) }
  pair.check_alike()
  expect pair.hasty.value("Window height") == "15" and alerts(pair.hasty).is_empty()
}

test "a download isn't missed when it brings up Longest slit's refusal" {
  has_touch = each(false, true)
  tab = open_still(has_touch: has_touch)
  for control in ["Get the pattern", "Perforate the creases"] { tab.click(control) }
  tab.type("Longest slit", "far too long")
  click_or_tap(tab, role(:button, "Download DXF"), has_touch)
  expect tab.downloads().size == 1 and tab.count(css("dialog [role=alert]")) == 1
}

test "a press that slides off its button finishes the entry, and does no more" {
  tab = open_still()
  tab.type("Width", "70")
  tab.hover(role(:radio, "Glued top"))
  tab.pointer_down()
  tab.point_at(css("h1"), 5.0, 5.0)
  tab.pointer_up()
  expect figures(tab)[0] == "72 × 32 × 90 mm" and tab.is_checked("Tuck lid")
}

test "whatever is dragged, it's as if the entry had been finished first" {
  set_time_limit(240s)
  pointer = each(Pointer.mouse, Pointer.finger(1))
  pair = open_pair(1440, pointer != :mouse)

  // The first of these makes the pattern so tall that a notice changes its scale.
  entries = [
    ("Height", "250"), ("Window width", "90"), ("Width", "5"), ("Width", "120"), ("Shift up", "9"),
    ("Thickness", "1.5"), ("Size", "9"), ("Product name", "Mydło"), ("Small print", "Almond"),
  ]
  for target in ["#window", "#corner", "#stage", "[type=range]"] {
    for (field, text) in if target is "#window" | "#corner" { entries[..] } else { entries[..1] } {
      pair.type(field, text)
      for tab in pair.both() { aim(tab, target, pointer).drag(12.0, 24.0) }
      pair.check_alike()
    }

    // Both browsers have the same steps to undo, back to the first.
    while pair.careful.is_enabled("Undo") {
      for tab in pair.both() { tab.click("Undo") }
      expect pair.hasty.stored(:local, "design") == pair.careful.stored(:local, "design")
    }
  }
}
