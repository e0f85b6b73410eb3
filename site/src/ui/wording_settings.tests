import json
import random
import test_tabs { BrowserTab, css, open_tab, role }
import ../carton/design { Design }
import ../examples
import ../wording/samples { list, weight }
import ./steps {
  alerts, download, enter, enter_small_print, link_to, notices, open_page, open_still, pick_face,
}

with test_tabs

const faces = ["Front", "Back", "Left", "Right", "Top", "Bottom"]

fn entries(tab: BrowserTab) -> List<Text> {
  ["Heading", "Small print", "Size"].map(it => tab.value(it))
}

test "each face has its own wording, and the product's name is the front's heading" {
  set_time_limit(120s)
  tab = open_page()
  tab.click("Pause")
  expect entries(tab) == ["Lavender Soap", "", "8"]
  for i, face in faces {
    pick_face(tab, face)
    enter(tab, "Heading", "{face} heading")
    enter(tab, "Size", "{6 + i}.5")

    // Going on to the next face is enough to keep this.
    tab.type("Small print", "{face}\tprint")
  }

  for i, face in faces {
    pick_face(tab, face)
    expect entries(tab) == ["{face} heading", "{face} print", "{6 + i}.5"]
  }

  expect tab.value("Product name") == "Front heading"
}

test "a size that's too large for its room is kept" {
  tab = open_page()
  enter_small_print(tab, weight)
  enter(tab, "Size", "24")
  expect tab.texts(css(".outcome")) == ["The front is printed at 11 points, since 24 won’t fit."]
  expect tab.value("Size") == "24"
}

test "a size outside the rule is refused, and changes nothing" {
  tab = open_page()
  for typed in ["5", "25", "8.2", "big"] {
    enter(tab, "Size", typed)
    expect alerts(tab)
      == ["“{typed}” won’t do. Size has to be from 6 to 24 points, in halves, so it’s still 8."]
    expect tab.value("Size") == "8" and tab.is_disabled("Undo")
  }

  pick_face(tab, "Back")
  expect alerts(tab).is_empty()
}

test "small print that's too long isn't cut short, and stays in its field" {
  set_time_limit(120s)
  tab = open_page()
  tab.click("Pause")
  enter_small_print(tab, "é ".repeat(300) + "x")
  expect tab.texts(css("#wording [role=alert]")) == [
    "Small print can have up to 600 characters. This has 601, so it won’t be used until it’s shorter.",
  ]
  expect tab.value("Small print").ends_with("x") and tab.is_disabled("Undo")
  enter_small_print(tab, "é ".repeat(300))
  expect tab.count(css("#wording [role=alert]")) == 0 and tab.is_enabled("Undo")
}

fn paste_small_print(tab: BrowserTab, text: Str) {
  tab.press_in("Small print", "ctrl+a")
  tab.paste("Small print", text)
}

fn refusals(tab: BrowserTab) -> List<Text> { tab.texts(css("#wording [role=alert]")) }

fn refusal(count: Int) -> Text {
  "Small print can have up to 600 characters. This has {count}, so it won’t be used until it’s shorter."
}

fn not_used(face: Str) -> Text {
  "The {face}’s new small print is too long and isn’t being used."
}

test "an addition that's too long outlasts a visit to another face, and is printed once it fits" {
  set_time_limit(120s)
  (tab, warning) = (open_still(), "Contains almond oil.")
  pick_face(tab, "Back")
  paste_small_print(tab, "Almond ".repeat(84))
  tab.press("tab")
  paste_small_print(tab, "Almond ".repeat(84) + warning)
  pick_face(tab, "Front")
  expect notices(tab) == [not_used("back")]
  file = download(tab, "Download SVG")
  expect file.split_text("Almond").list().size - 1 == 84 and not file.contains("Contains")

  pick_face(tab, "Back")
  expect tab.value("Small print") == "Almond ".repeat(84) + warning
  expect refusals(tab) == [refusal(608)]
  paste_small_print(tab, "Almond ".repeat(82) + warning)
  tab.press("tab")
  expect refusals(tab).is_empty() and notices(tab).is_empty()
  expect tab.texts(css("#pattern .lettering")).join(" ").contains(warning)
}

test "each face keeps its own small print that's too long, until a reload" {
  set_time_limit(120s)
  (tab, long) = (open_still(), "Olive oil ".repeat(62))
  for next in ["Left", "Top"] {
    paste_small_print(tab, long)
    pick_face(tab, next)
  }

  expect notices(tab) == [not_used("front"), not_used("left side")]
  expect tab.value("Small print") == "" and tab.is_disabled("Undo")
  for wanted in [long, ""] {
    for face in ["Front", "Left"] {
      pick_face(tab, face)
      expect tab.value("Small print") == wanted
    }

    tab.reload()
  }

  expect notices(tab).is_empty()
}

test "refused small print isn't linked, and outlasts another change and its undoing" {
  (tab, long) = (open_still(), "Olive oil ".repeat(62))
  paste_small_print(tab, long)
  tab.click("Copy a link")
  expect tab.copied()?.ends_with(link_to(examples.soap)) == true
  for control in ["Hanging tab", "Undo"] { tab.click(control) }
  expect tab.value("Small print") == long
  expect refusals(tab) == [refusal(620)] and notices(tab) == [not_used("front")]
}

test "a reload drops wording that's still being typed" {
  tab = open_still()
  enter_small_print(tab, weight)
  tab.type("Small print", "{weight} Almond.")
  tab.reload()
  expect tab.value("Small print") == weight
}

fn saved_design(tab: BrowserTab) -> Design {
  json.decode<Design>(tab.stored(:local, "design") else return examples.soap)
}

type Deed = overfill | shorten | restore | retitle | undo_and_redo | change_in_another_tab

// This draws one long walk, since each run of a page test has to start a browser.
test "refused small print is kept and told of, until it's shortened or its saved one changes" {
  set_time_limit(240s)
  tab = open_still()
  var rng = random.new(1), refused = Map<Face, Text>(), shown = Face.front
  var deeds = Deed.all.flat_map(deed => [deed, deed, :overfill])
  rng.shuffle(edit deeds)
  for step, deed in deeds {
    var before = saved_design(tab), seen = List<Design>()
    match deed {
      :overfill | :shorten | :restore => {
        typed = match deed {
          :overfill => "é".repeat(601 + step)
          :shorten => "Batch {step}"
          else => before.wording(shown).small_print
        }

        tab.press_in("Small print", "ctrl+a")
        tab.press("backspace")
        tab.paste("Small print", typed)
        if deed == :overfill { refused[shown] = typed } else { _ = refused.swap_remove(shown) }
      }
      :retitle => tab.type("Heading", "No. {step}")
      :undo_and_redo => for keys in ["ctrl+z", "ctrl+shift+z"] {
        tab.press_in("Copy a link", keys)
        seen.push(saved_design(tab))
      }
      :change_in_another_tab => {
        var changed = copy before
        changed.set_wording(Face.all[rng.below(3)], Wording { small_print: "Other {step}" })
        tab.store(:local, "design", json.encode(changed))
      }
    }

    shown = Face.all[rng.below(3)]
    pick_face(tab, faces[Int(shown)])
    saved = saved_design(tab)
    refused.retain((face, _) => {
      (seen + [saved]).all(it => it.wording(face).small_print == before.wording(face).small_print)
    })

    expect tab.value("Small print") == (refused.get(shown) else saved.wording(shown).small_print)
    expect refusals(tab)
      == if refused.get(shown) is some(typed) { [refusal(typed.char_count())] } else { [] }
    expect notices(tab)
      == Face.all.filter(it => refused.has(it)).map(it => not_used(it.title.lower_ascii()))
  }
}

test "refused small print doesn't come back once a change to the saved one has ended it" {
  tab = open_still()
  enter_small_print(tab, weight)
  paste_small_print(tab, "x".repeat(601))
  pick_face(tab, "Back")
  expect notices(tab) == [not_used("front")]
  for control in ["Undo", "Redo"] { tab.click(control) }
  pick_face(tab, "Front")
  expect tab.value("Small print") == weight and notices(tab).is_empty()
}

test "wording is asked about, undone, saved and linked with the design" {
  set_time_limit(120s)
  tab = open_page()
  pick_face(tab, "Back")
  tab.type("Small print", list)
  tab.click("Candle")
  tab.click("Keep mine")
  tab.click("Undo")
  expect tab.value("Small print") == "" and tab.is_disabled("Undo")
  tab.click("Redo")
  expect tab.value("Small print") == list
  tab.reload()
  tab.click("Copy a link")
  friend = open_tab("/?{(tab.copied() else "").cut('?').1 else ""}", browser: "friend")
  for page in [tab, friend] {
    pick_face(page, "Back")
    expect page.value("Small print") == list
  }
}

fn lettered_files(tab: BrowserTab) -> List<Text> {
  expect notices(tab).is_empty()
  ["Download SVG", "Print on the card"].map(it => download(tab, it))
}

test "accents that are pasted or linked apart from their letters are printed as if they were typed" {
  set_time_limit(120s)
  tab = open_still()
  var files = List<List<Text>>()
  for (name, small_print) in [
    ("Crème Soap", "Ça, brûlée, Jalapeño, Šä"),
    ("Cre\u{300}me Soap", "C\u{327}a, bru\u{302}le\u{301}e, Jalapen\u{303}o, S\u{30c}a\u{308}"),
  ] {
    tab.press_in("Product name", "ctrl+a")
    tab.paste("Product name", name)
    pick_face(tab, "Back")
    paste_small_print(tab, small_print)
    tab.press("tab")
    files.push(lettered_files(tab))
  }

  expect files[1] == files[0] and files[0][0].contains(">Ça, brûlée, Jalapeño, Šä<")
  friend = open_still(browser: "friend")
  friend.visit(link_to(saved_design(tab)))
  expect friend.value("Product name") == "Cre\u{300}me Soap" and lettered_files(friend) == files[0]

  enter(tab, "Product name", "c\u{30c}")
  expect notices(tab) == [
    "The front is left blank. “\u{30c}” (U+030C) is outside the Western European characters that can be printed.",
  ]
}

test "an untouched soap that was saved before there was wording gives way with no question" {
  tab = open_page()
  tab.store(
    :local,
    "design",
    `{"name":"Lavender Soap","width":62000,"depth":30000,"height":88000,"clearance":1000,`
      + `"board":"kraft","thickness":500,"top":"tuck","bottom":"reverse_tuck",`
      + `"has_hang_tab":false,"wants_thumb_notch":true,"wants_window":true,"window":`
      + `{"wall":"front","shape":"arch","width":36000,"height":40000,"across":0,"up":-12000}}`,
  )

  tab.reload()
  tab.click("Candle")
  expect tab.count(css("dialog")) == 0 and tab.value("Heading") == "Fig Candle"
  expect tab.stored(:local, "design.unread") is none
}

test "on a phone, a tap on another face keeps what was typed" {
  tab = open_still(width: 340, height: 700, has_touch: true)
  tab.type("Small print", weight)
  tab.tap(role(:tab, "Bottom"))
  expect entries(tab) == ["", "", "8"]
  expect tab.texts(css("#stage .lettering")) == ["Lavender Soap", weight]
  expect not tab.overflows_horizontally(css("html"))
    and not tab.overflows_horizontally(css("[role=tablist]"))
}
