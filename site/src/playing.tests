// What the page tests share.
import test_tabs { BrowserTab, css, open_blank_tab }

// Opens the page with its traffic standing still, so that a long test doesn't draw every frame.
pub fn open_still() -> BrowserTab {
  tab = open_blank_tab()
  tab.set_reduced_motion(true)
  tab.visit("/")
  tab
}

pub fn text_of(tab: BrowserTab, selector: Str) -> Text { tab.texts(css(selector)).join(" | ") }

// Counts what's drawn on one street of the map.
pub fn drawn_on(tab: BrowserTab, street: Int, selector: Str) -> Int {
  tab.count(css("[data-street=\"{street}\"] {selector}"))
}
