// What the page tests share.
import json
import test_tabs { BrowserTab, becomes_true, css, open_blank_tab }
import ./rules/journal { Journal }
import ./rules/samples { saved_year }

// Opens the page with its traffic standing still, so that a long test doesn't draw every frame.
pub fn open_still() -> BrowserTab {
  tab = open_blank_tab()
  tab.set_reduced_motion(true)
  tab.visit("/")
  tab
}

pub fn open_saved(record: Journal) -> BrowserTab {
  tab = open_still()
  tab.store(:local, "mosaic-road-crew", json.encode(record))
  tab.reload()
  tab
}

pub fn saved_in(tab: BrowserTab) -> Journal {
  json.decode<Journal>(tab.stored(:local, "mosaic-road-crew") else panic("nothing has been saved"))
}

// The sample year in town 42, up to the orders that were given once this many weeks had passed.
pub fn sample_after(weeks: Int) -> Journal {
  var record = json.decode<Journal>(saved_year)
  while record.moves.count(move => move is :pass_week) > weeks { _ = record.moves.pop() }
  record
}

pub fn text_of(tab: BrowserTab, selector: Str) -> Text { tab.texts(css(selector)).join(" | ") }

// Counts what's drawn on one street of the map.
pub fn drawn_on(tab: BrowserTab, street: Int, selector: Str) -> Int {
  tab.count(css("[data-street=\"{street}\"] {selector}"))
}

// Chooses a street on the map, though the desk may name it too.
pub fn choose(tab: BrowserTab, name: Str) {
  tab.press_in(css(".target[aria-label=\"{name}\"]"), "enter")
}

pub fn plan_each(tab: BrowserTab, names: [Str]) {
  for name in names {
    choose(tab, name)
    tab.click("Plan it")
  }
}

pub fn planned_on(tab: BrowserTab) -> List<Text> { tab.texts(css(".plan li b")) }

// Reads a figure that follows a moment later.
pub fn settled(tab: BrowserTab, selector: Str) -> Text {
  expect becomes_true(5s, () => not tab.has_text(css("main"), "Working it out…"))
  text_of(tab, selector)
}

pub fn projection_on(tab: BrowserTab) -> Text { settled(tab, ".projection b") }
