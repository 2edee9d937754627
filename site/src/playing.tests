// What the page tests share.
import test_tabs { BrowserTab, css }
import ./rules/game { Game }

pub fn name_of(year: Game, street: Int) -> Text { year.town.layout.streets[street].name }

pub fn text_of(tab: BrowserTab, selector: Str) -> Text { tab.texts(css(selector)).join(" | ") }

// Counts what's drawn on one street of the map.
pub fn drawn_on(tab: BrowserTab, street: Int, selector: Str) -> Int {
  tab.count(css("[data-street=\"{street}\"] {selector}"))
}
