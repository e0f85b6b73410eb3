import random
import test_tabs { role }
import ./ui/steps { enter, figures, link_to, open_page, unusual }

with test_tabs

test "the design and the unit outlast a reload" {
  tab = open_page()
  enter(tab, "Depth", "48.8")
  tab.click("Snap lock")
  tab.click("Window")
  tab.click("in")
  tab.reload()
  expect figures(tab)[0] == "2.52 × 2 × 3.543 in"
  expect tab.is_checked("Snap lock") and not tab.is_checked("Window")
}

test "Undo and Redo go a change at a time" {
  tab = open_page()
  enter(tab, "Width", "70")
  tab.click("E-flute")
  tab.press("ctrl+z")
  expect tab.value("Thickness") == "0.5" and tab.is_checked("Kraft") and tab.value("Width") == "70"
  tab.click("Undo")
  expect tab.value("Width") == "62" and tab.is_disabled("Undo")
  tab.click("Redo")
  tab.press("ctrl+shift+z")
  expect tab.value("Width") == "70" and tab.value("Thickness") == "1.5" and tab.is_disabled("Redo")
}

test "two tabs work on one design, and neither undoes the other's change" {
  (first, second) = (open_page(), open_page())
  enter(first, "Width", "70")
  enter(second, "Depth", "40")
  expect figures(first)[0] == "72 × 42 × 90 mm" and figures(second) == figures(first)
  expect first.is_disabled("Undo") and second.is_enabled("Undo")
}

test "a tab that hasn't yet heard of another's change doesn't save over it" {
  tab = open_page()
  enter(tab, "Depth", "40")
  enter(tab, "Depth", "50")
  tab.click("Undo")
  tab.store(:local, "design", `{"width":20000}`, is_heard: false)
  tab.click(each(role(:radio, "Snap lock"), role(:button, "Undo"), role(:button, "Redo")))
  tab.reload()
  expect tab.value("Width") == "20"
}

test "a saved design that's out of range gives way to the sample" {
  tab = open_page()
  tab.store(:local, "design", `{"width":20000}`)
  expect tab.value("Width") == "20"
  tab.store(:local, "design", `{"width":2}`)
  tab.reload()
  expect tab.value("Width") == "62"
}

test "the page goes on working when nothing can be saved" {
  tab = open_page()
  tab.set_storage_full(true)
  enter(tab, "Width", "70")
  enter(tab, "Depth", "40")
  expect figures(tab)[0] == "72 × 42 × 90 mm"
}

type Deed = widen | deepen | reload | reopen | follow_link | follow_damaged_link | try_example

// This draws one long walk, since each run of a page test has to start a browser.
test "whatever is opened or closed in two tabs, only an edit changes the design" {
  set_time_limit(120s)
  var tabs = [open_page(), open_page()], rng = random.new(1), width = 70, depth = 30
  enter(tabs[0], "Width", "{width}")
  var deeds = Deed.all.flat_map(deed => [(deed, 0), (deed, 1), (deed, 1)])
  rng.shuffle(edit deeds)
  for (deed, which) in deeds {
    edit tab = tabs[which]
    match deed {
      :widen => {
        width += 1
        enter(tab, "Width", "{width}")
      }
      :deepen => {
        depth += 1
        enter(tab, "Depth", "{depth}")
      }
      :reload => tab.reload()
      :reopen => {
        tab.close()
        tab = open_page()
      }
      :follow_link | :follow_damaged_link => {
        tab.visit(if deed == :follow_link { link_to(unusual) } else { "/?design=%7B" })
        tab.press("escape")
      }
      :try_example => {
        tab.click(examples.all[rng.below(examples.all.size)].0)
        tab.press("escape")
      }
    }

    expect tabs.all(it => it.value("Width") == "{width}" and it.value("Depth") == "{depth}")
  }
}
