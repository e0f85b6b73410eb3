import test_tabs { BrowserTab, css, role, wait }
import ./steps { alerts, enter, open_still }

with test_tabs

// A click holds the button down for a moment, as a hand does.
fn click_or_tap(tab: BrowserTab, target: Str, has_touch: Bool) {
  if has_touch { return tab.tap(target) }
  tab.hover(target)
  tab.pointer_down()
  wait(100ms)
  tab.pointer_up()
}

test "a click or a tap counts, though the entry that it finishes ends a refusal" {
  set_time_limit(120s)
  has_touch = each(false, true)
  tab = open_still(width: if has_touch { 390 } else { 1440 }, has_touch: has_touch)
  for (field, wrong, right, tile) in [
    ("Width", "5", "70", "Glued top"),
    ("Thickness", "3", "0.6", "Snap lock"),
    ("Size", "30", "9", "Heavy card"),
  ] {
    enter(tab, field, wrong)
    expect alerts(tab).size == 1
    tab.type(field, right)
    click_or_tap(tab, role(:radio, tile), has_touch)
    expect tab.value(field) == right and tab.is_checked(tile) and alerts(tab).is_empty()
  }

  expect tab.value("Thickness") == "0.7"
}

test "a click or a tap counts, though the entry that it finishes is refused" {
  has_touch = each(false, true)
  tab = open_still(width: if has_touch { 390 } else { 1440 }, has_touch: has_touch)
  tab.type("Width", "5")
  click_or_tap(tab, role(:radio, "Glued top"), has_touch)
  expect tab.is_checked("Glued top")
  expect alerts(tab) == ["“5” won’t do. Width has to be from 10 to 400 mm, so it’s still 62 mm."]
}
