import json
import test_tabs { BrowserTab, becomes_true, css, wait }
import ./playing {
  choose, idle_for, open_row, open_saved, open_still, rows_in, sample_after, saved_in, start_town,
  text_of,
}
import ./rules/designs { Design }
import ./rules/journal { Journal }
import ./rules/past { PastYear }
import ./rules/samples { no_such_street, street_named }

with test_tabs

const no_room =
  "There's no room in this browser's storage to keep both years, so nothing was changed."

// Players' saves are under these keys. Every other test takes them from the code.
test "the keys in the browser's storage never change" {
  expect year_key == "mosaic-road-crew" and past_key == "mosaic-road-crew-past"
  expect count_key == "mosaic-road-crew-count" and file_key == "mosaic-road-crew-backup"
}

fn copied_year(tab: BrowserTab) -> Text? {
  json.decode<Backup>((try tab.stored_file(file_key)).text()).texts.get(year_key)
}

// A saved list whose one row is this year in town 1, with a week for each move.
fn list_of(journal: Journal) -> Text {
  listed = PastYear { journal, town_name: "Cinderham", progress: :in_week(journal.moves.size + 1) }
  json.fill(`{"years":[?]}`, listed)
}

// Plays three weeks, and then leaves the texts as a crash after the first would.
fn lose_two_weeks() -> BrowserTab {
  tab = open_still()
  for _ in 0..3 { tab.press("n") }
  expect becomes_true(2s, () => copied_year(tab) == json.encode(idle_for(3)))
  tab.store(:local, year_key, json.encode(idle_for(1)))
  tab.store(:local, count_key, "1")
  tab
}

test "lost play comes back, with no warning, and isn't brought back again over later play" {
  tab = lose_two_weeks()
  tab.reload()
  expect becomes_true(2s, () => text_of(tab, ".date") == "Week 4 of 52")
  expect tab.count(css(".toast, .unloaded")) == 0
  tab.press("u")
  tab.reload()
  wait(2s)
  expect text_of(tab, ".date") == "Week 3 of 52" and tab.browser_messages() == []
}

test "if there's no room to bring lost play back, the page says so, and tries again next time" {
  tab = lose_two_weeks()
  tab.set_storage_full(true)
  tab.reload()
  expect becomes_true(2s, () => text_of(tab, ".toast").contains("bring back your latest play"))
  expect saved_in(tab) == idle_for(1)
  tab.set_storage_full(false)
  tab.reload()
  expect becomes_true(2s, () => text_of(tab, ".date") == "Week 4 of 52")
}

test "a copy doesn't replace what a version with no copies has saved since, nor does a damaged one" {
  tab = open_still()
  tab.press("n")
  expect becomes_true(2s, () => copied_year(tab) == json.encode(idle_for(1)))
  tab.store(:local, year_key, json.encode(idle_for(5)))
  if each(false, true) { tab.store_file(file_key, `{"count": 9, "tex`.bytes) }
  tab.reload()
  wait(2s)
  expect text_of(tab, ".date") == "Week 6 of 52" and saved_in(tab) == idle_for(5)
}

test "a save whose copy was never written is copied when the page next opens" {
  tab = open_saved(idle_for(2))
  tab.store(:local, count_key, "1")
  tab.reload()
  expect becomes_true(2s, () => copied_year(tab) == json.encode(idle_for(2)))
}

test "a copy that an earlier version wrote is put back" {
  var texts = Map<Text, Text>()
  texts[year_key] = `{"seed":42,"moves":["pass_week","pass_week"]}`
  texts[past_key] = `{"years":[{"record":{"seed":1,"moves":["pass_week"]},"town_name":"Cinderham","progress":{"in_week":2}}]}`
  tab = open_still()
  tab.store_file(file_key, json.fill(`{"count":4,"texts":?}`, texts).bytes)
  tab.reload()
  expect becomes_true(2s, () => text_of(tab, ".date") == "Week 3 of 52")
  expect rows_in(tab) == ["Cinderham, town no. 1 Week 2 of 52"] and saved_in(tab).seed == 42
}

test "a year and a list that were saved before there were copies open, and change places" {
  set_time_limit(120s)
  seasons = `["patient_season","patient_season","patient_season","patient_season"]`
  tab = open_still()
  tab.store(:local, year_key, `{"seed":1,"moves":` + seasons + `}`)
  tab.store(
    :local,
    past_key,
    `{"years":[{"record":{"seed":42,"moves":`
      + seasons
      + `},"town_name":"Tesselmouth","progress":{"finished":["artisan",63]}}]}`,
  )
  tab.reload()
  expect text_of(tab, ".town-name, .lost b") == "Cinderham, town no. 1 | 6,906 min"
  tab.click("Past years")
  tab.click(css(".past li button"))
  for _ in 0..2 {
    wait(2s)
    expect text_of(tab, ".town-name, .lost b") == "Tesselmouth, town no. 42 | 6,965 min"
    tab.click("Past years")
    expect text_of(tab, ".past li b") == "Cinderham, town no. 1"
    tab.reload()
  }
}

test "a list that couldn't be saved doesn't erase one that another tab has saved since" {
  set_time_limit(120s)
  tab = open_still()
  tab.set_storage_full(true)
  tab.press("n")
  start_town(tab, 7)
  tab.set_storage_full(false)
  others = list_of(idle_for(3))
  tab.store(:local, past_key, others)
  tab.press("n")
  expect text_of(tab, ".date") == "Week 2 of 52" and tab.stored(:local, past_key) == others
}

test "once there's room again, a change of year keeps the moves that couldn't be saved" {
  set_time_limit(120s)
  warning = "Your changes couldn't be saved on this device."
  tab = open_saved(idle_for(1))
  tab.set_storage_full(true)
  tab.press("n")
  expect tab.has_text(css("body"), warning)
  tab.set_storage_full(false)
  start_town(tab, 7)
  expect not tab.has_text(css("body"), warning) and tab.count(css(".unloaded")) == 0
  tab.reload()
  expect saved_in(tab) == Journal { seed: 7 }
  expect rows_in(tab) == ["Cinderham, town no. 1 Week 3 of 52"]
}

test "a damaged past year opens, and is saved and copied, as far as the damage" {
  damaged = Journal { moves: [:pass_week, :unplan(no_such_street), :pass_week] }
  tab = open_still()
  tab.store(:local, past_key, list_of(damaged))
  open_row(tab, "Cinderham, town no. 1 Week 4 of 52")
  expect text_of(tab, ".date") == "Week 2 of 52" and tab.count(css(".unloaded")) == 0
  expect saved_in(tab) == idle_for(1) and rows_in(tab) == []
  expect becomes_true(2s, () => copied_year(tab) == json.encode(idle_for(1)))
}

test "a tab that missed only a change to the list still makes its move" {
  tab = open_saved(idle_for(1))
  tab.store(:local, past_key, list_of(idle_for(3)), is_heard: false)
  tab.press("n")
  expect saved_in(tab) == idle_for(2) and rows_in(tab) == ["Cinderham, town no. 1 Week 4 of 52"]
}

test "a press is dropped if a save has come or gone unheard, even one that has no move" {
  tab = open_still()
  for text in [json.encode(Journal {}), none] {
    tab.store(:local, year_key, text, is_heard: false)
    tab.press("n")
    expect text_of(tab, ".date") == "Week 1 of 52" and tab.stored(:local, year_key) == text
  }
}

test "the game goes on with a damaged save, or with no room for one" {
  tab = open_still()
  tab.store(:local, year_key, `{"seed": 0, "moves": 7}`)
  tab.reload()
  tab.set_storage_full(true)
  for _ in 0..2 { tab.click("Next week") }
  expect text_of(tab, ".town-name, .date") == "Cinderham, town no. 1 | Week 3 of 52"
}

test "the player is told if a save is cut short, before a move replaces it" {
  var damaged = sample_after(30)
  damaged.moves.insert(10, :order(no_such_street, :fill(:plum)))
  tab = open_saved(damaged)
  expect text_of(tab, ".date") == "Week 5 of 52" and saved_in(tab) == damaged
  expect text_of(tab, ".unloaded")
    == "Some of your saved year couldn't be loaded. Playing on will replace that save."
}

test "there's a warning just when the page shows less than was saved, until the next move" {
  set_time_limit(120s)
  whole = json.encode(sample_after(2))
  text = each(
    whole,
    whole.first_bytes(whole.size - 1),
    whole.replace("teal", "mauve"),
    whole.replace("42", "10000"),
    whole.replace(
      "[{street_named("Barley Street", seed: 42)},",
      "[{street_named("Goose Street", seed: 42)},",
    ),
  )
  tab = open_still()
  expect tab.count(css(".unloaded")) == 0

  // The page first hears of it from another tab, and then loads it afresh.
  tab.store(:local, year_key, text)
  wait(1s)
  for _ in 0..2 {
    expect (text_of(tab, ".date") == "Week 3 of 52") == (text == whole)
    expect tab.is_visible(css(".unloaded")) == (text != whole)
    tab.reload()
  }

  expect tab.stored(:local, year_key) == text
  tab.click("Next week")
  expect tab.count(css(".unloaded")) == 0
}

test "an undo that can't be saved isn't mistaken for a save that couldn't be loaded" {
  tab = open_saved(sample_after(2))
  tab.set_storage_full(true)
  tab.click("Undo")
  expect tab.count(css(".unloaded")) == 0
}

test "a tab that missed another's save drops any press that would change the year, and catches up" {
  set_time_limit(240s)
  design = Design { pattern: :waves, ground: :teal, accent: :plum }
  (goose_avenue, ember_lane) = (street_named("Goose Avenue"), street_named("Ember Lane"))
  known = Journal { moves: [:plan(goose_avenue, design), :plan(ember_lane, design), :pass_week] }
  (newer, shown) = each(
    (Journal { moves: known.moves + [:pass_week] }, "Cinderham, town no. 1 | Week 3 of 52"),
    (Journal { seed: 7 }, "Cinderbury, town no. 7 | Week 1 of 52"),
    // As much of this as can be played is the very year that the tab has.
    (
      Journal { moves: known.moves + [:unplan(no_such_street)] },
      "Cinderham, town no. 1 | Week 2 of 52",
    ),
  )
  tab = open_saved(known)
  for control in [
    "f",
    "m",
    "p",
    "n",
    "l",
    "u",
    "r",
    "Quick fill",
    "Lay a mosaic",
    "Plan it",
    "Move Ember Lane up",
    "Remove Ember Lane",
    "Next week",
    "Leave this week to the foreman",
    "Leave the season to the foreman",
    "Undo",
    "Redo",
  ] {
    for key in ["n", "u"] { tab.press(key) }
    choose(tab, "Reed Lane")
    expect saved_in(tab) == known
    tab.store(:local, year_key, json.encode(newer), is_heard: false)
    if control.size == 1 { tab.press(control) } else { tab.click(control) }
    expect saved_in(tab) == newer and text_of(tab, ".town-name, .date") == shown
    expect tab.is_disabled("Redo")
    tab.store(:local, year_key, json.encode(known))
  }
}

test "a year isn't lost if there's no room to list it" {
  set_time_limit(120s)
  tab = open_saved(sample_after(2))
  tab.set_storage_full(true)
  start_town(tab, 7)
  expect text_of(tab, ".town-name, .date") == "Tesselmouth, town no. 42 | Week 3 of 52"
  expect tab.is_visible(no_room) and tab.count(css(".unloaded")) == 0
  expect saved_in(tab) == sample_after(2) and rows_in(tab) == []

  tab.set_storage_full(false)
  start_town(tab, 7)
  tab.press("n")
  tab.reload()
  expect rows_in(tab) == ["Tesselmouth, town no. 42 Week 3 of 52"]
  expect saved_in(tab) == idle_for(1, seed: 7)
}

test "a listed year isn't lost if there's no room to open it" {
  set_time_limit(120s)
  tab = open_saved(sample_after(2))
  start_town(tab, 7)
  if each(false, true) { tab.press("n") }
  before = (saved_in(tab), rows_in(tab))
  tab.set_storage_full(true)
  open_row(tab, "Tesselmouth, town no. 42 Week 3 of 52")
  expect tab.is_visible(no_room) and tab.has_text(css(".town-name"), "town no. 7")
  expect (saved_in(tab), rows_in(tab)) == before
  tab.reload()
  expect (saved_in(tab), rows_in(tab)) == before
}

test "a player who has never had room to save can start a town, and both are saved once there is" {
  set_time_limit(120s)
  tab = open_still()
  tab.set_storage_full(true)
  tab.press("n")
  start_town(tab, 7)
  expect tab.has_text(css(".town-name"), "town no. 7") and tab.count(css(".unloaded")) == 0

  tab.set_storage_full(false)
  tab.press("n")
  tab.reload()
  expect rows_in(tab) == ["Cinderham, town no. 1 Week 2 of 52"]
  expect saved_in(tab) == idle_for(1, seed: 7)
}

test "a change of year sets aside a year that can't be read, and leaves such a list alone" {
  tab = open_still()
  for key in [year_key, past_key] { tab.store(:local, key, "damaged") }
  start_town(tab, 7)
  expect saved_in(tab).seed == 7 and tab.stored(:local, "{year_key}.unread") == "damaged"
  expect tab.stored(:local, past_key) == "damaged"
}
