// What the page tests share.
import json
import test_tabs { BrowserTab, becomes_true, css, open_blank_tab }
import ./rules/game { Game }
import ./rules/journal { Journal, Move }
import ./rules/samples { saved_year }
import ./rules/town { Seed }
import ./saves { year_key }

// Opens the page with its traffic standing still, so that a long test doesn't draw every frame.
pub fn open_still() -> BrowserTab {
  tab = open_blank_tab()
  tab.set_reduced_motion(true)
  tab.visit("/")
  tab
}

pub fn open_saved(journal: Journal) -> BrowserTab {
  tab = open_still()
  tab.store(:local, year_key, json.encode(journal))
  tab.reload()
  tab
}

pub fn saved_in(tab: BrowserTab) -> Journal {
  json.decode<Journal>(tab.stored(:local, year_key) else panic("nothing has been saved"))
}

// A year in which nothing has been done but to press Next week.
pub fn idle_for(weeks: Size, seed: Seed = 1) -> Journal {
  Journal { seed, moves: List.filled(weeks, Move.pass_week) }
}

// The sample year in town 42, up to the orders that were given once this many weeks had passed.
pub fn sample_after(weeks: Int) -> Journal {
  var journal = json.decode<Journal>(saved_year)
  while journal.moves.count(move => move is :pass_week) > weeks { _ = journal.moves.pop() }
  journal
}

pub fn text_of(tab: BrowserTab, selector: Str) -> Text { tab.texts(css(selector)).join(" | ") }

// Counts what's drawn on one street of the map.
pub fn drawn_on(tab: BrowserTab, street: Int, selector: Str) -> Int {
  tab.count(css("[data-street=\"{street}\"] {selector}"))
}

// A street on the map, though the desk may name it too.
pub fn on_map(name: Str) -> Text { css(".target[aria-label=\"{name}\"]") }

pub fn choose(tab: BrowserTab, name: Str) { tab.press_in(on_map(name), "enter") }

pub fn plan_each(tab: BrowserTab, names: [Str]) {
  for name in names {
    choose(tab, name)
    tab.click("Plan it")
  }
}

pub fn planned_on(tab: BrowserTab) -> List<Text> { tab.texts(css(".plan li b")) }

// Reads a figure that follows a moment later.
pub fn settled(tab: BrowserTab, selector: Str) -> Text {
  expect becomes_true(5s, () => not tab.has_text(css("main"), "Working it out…"))
  text_of(tab, selector)
}

pub fn projection_on(tab: BrowserTab) -> Text { settled(tab, ".projection b") }

pub fn start_town(tab: BrowserTab, seed: Int) {
  tab.click("New town")
  tab.type("Town number", "{seed}")
  tab.click("Start")
}

// Reads the rows of Past years.
pub fn rows_in(tab: BrowserTab) -> List<Text> {
  tab.click("Past years")
  rows = tab.texts(css(".past li"))
  tab.click("Close")
  rows
}

pub fn open_row(tab: BrowserTab, row: Str) {
  tab.click("Past years")
  tab.click(css(".past li button", text: row))
}

// Plays out the year, and returns the minutes that each week's trips took beyond a smooth week's.
pub fn minutes_to_the_end(edit year: Game) -> List<Int> {
  smooth = Game(year.town, year.roads.map(_ => Size(0))).traffic().seconds()
  var minutes = List<Int>()
  for _ in 0..52 {
    minutes.push((year.traffic().trips.sum(trip => trip.route.cost) - smooth + 30) / 60)
    year.pass_week()
  }

  minutes
}
