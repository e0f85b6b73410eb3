// Steps that the page's tests share.
import json
import test_tabs { BrowserTab, css, open_blank_tab, role }
import url
import ../carton/design { Design, WindowPlan }

// No choice here is the first screen's, no two lengths are alike, and the window is cut.
pub const unusual = Design {
  name: "Beeswax",
  width: 131_000,
  depth: 57_000,
  height: 243_000,
  clearance: 1750,
  board: :sage,
  thickness: 830,
  top: :sealed,
  bottom: :snap_lock,
  has_hang_tab: true,
  wants_thumb_notch: false,
  wants_window: true,
  window: WindowPlan {
    wall: :left,
    shape: :heart,
    width: 21_000,
    height: 33_000,
    across: -6000,
    up: 17_000,
  },
}

// The frames are kept few, since each one draws the whole preview.
pub fn open_page(address: Str = "/") -> BrowserTab {
  tab = open_blank_tab()
  tab.set_frame_rate(5)
  tab.visit(address)
  tab
}

// The preview doesn't play here, which makes a long test much quicker.
pub fn open_still(
  width: Int = 1440,
  height: Int = 900,
  has_touch: Bool = false,
  browser: Str = "tab",
) -> BrowserTab {
  tab = open_blank_tab(browser: browser)
  if has_touch { tab.add_touch_screen() }
  tab.set_reduced_motion(true)
  tab.resize(width, height)
  tab.visit("/")
  tab
}

pub fn link_to(design: Design) -> Text {
  "/?{url.build_query([url.Param { name: "design", value: json.encode(design) }])}"
}

pub fn open_design(design: Design) -> BrowserTab { open_page(link_to(design)) }

pub fn enter(tab: BrowserTab, field: Str, text: Str) {
  tab.type(css("input[aria-label='{field}']"), text)
  tab.press("enter")
}

pub fn pick_face(tab: BrowserTab, face: Str) { tab.click(role(:tab, face)) }

// Enter starts a new line here, so the entry counts once its field is left.
pub fn enter_small_print(tab: BrowserTab, text: Str) {
  tab.type("Small print", text)
  tab.press("tab")
}

// The notices by the pattern, which the dialog has to repeat.
pub fn notices(tab: BrowserTab) -> List<Text> {
  shown = tab.texts(css("#shelf p"))
  tab.click("Get the pattern")
  expect tab.texts(css("dialog .trouble p")) == shown
  tab.click("Close")
  shown
}

// The file that one of the dialog's buttons gives.
pub fn download(tab: BrowserTab, button: Str) -> Text {
  for control in ["Get the pattern", button, "Close"] { tab.click(control) }
  (tab.downloads().last() else panic("nothing was downloaded")).text()
}

// The room inside, the closed carton and the board that's needed.
pub fn figures(tab: BrowserTab) -> List<Text> { tab.texts(css(".figures dd")) }

pub fn alerts(tab: BrowserTab) -> List<Text> { tab.texts(css("main [role=alert]")) }
