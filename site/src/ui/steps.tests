// Steps that the page's tests share.
import test_tabs { BrowserTab, css, open_blank_tab }

// The frames are kept few, since each one draws the whole preview.
pub fn open_page(address: Str = "/") -> BrowserTab {
  tab = open_blank_tab()
  tab.set_frame_rate(5)
  tab.visit(address)
  tab
}

pub fn enter(tab: BrowserTab, field: Str, text: Str) {
  tab.type(css("input[aria-label='{field}']"), text)
  tab.press("enter")
}

// The room inside, the closed carton and the board that's needed.
pub fn figures(tab: BrowserTab) -> List<Text> { tab.texts(css(".figures dd")) }

pub fn alerts(tab: BrowserTab) -> List<Text> { tab.texts(css("main [role=alert]")) }
