import json
import test_tabs { BrowserTab, becomes_true, css, wait }
import ./playing {
  idle_for, open_row, open_saved, open_still, rows_in, saved_in, start_town, text_of,
}
import ./rules/journal { Journal }
import ./rules/past { PastYear }
import ./rules/samples { no_such_street }

with test_tabs

// Players' saves are under these keys. Every other test takes them from the code.
test "the keys in the browser's storage never change" {
  expect year_key == "mosaic-road-crew" and past_key == "mosaic-road-crew-past"
  expect count_key == "mosaic-road-crew-count" and file_key == "mosaic-road-crew-backup"
}

fn copied_year(tab: BrowserTab) -> Text? {
  json.decode<Backup>((try tab.stored_file(file_key)).text()).texts.get(year_key)
}

// A saved list whose one row is this year in town 1, with a week for each move.
fn list_of(record: Journal) -> Text {
  listed = PastYear { record, town_name: "Cinderham", progress: :in_week(record.moves.size + 1) }
  json.fill(`{"years":[?]}`, listed)
}

// Plays three weeks, and then leaves the texts as a crash after the first would.
fn lose_two_weeks() -> BrowserTab {
  tab = open_still()
  for _ in 0..3 { tab.press("n") }
  expect becomes_true(2s, () => copied_year(tab) == json.encode(idle_for(3)))
  tab.store(:local, year_key, json.encode(idle_for(1)))
  tab.store(:local, count_key, "1")
  tab
}

test "lost play comes back, with no warning, and isn't brought back again over later play" {
  tab = lose_two_weeks()
  tab.reload()
  expect becomes_true(2s, () => text_of(tab, ".date") == "Week 4 of 52")
  expect tab.count(css(".toast, .unloaded")) == 0
  tab.press("u")
  tab.reload()
  wait(2s)
  expect text_of(tab, ".date") == "Week 3 of 52" and tab.browser_messages() == []
}

test "if there's no room to bring lost play back, the page says so, and tries again next time" {
  tab = lose_two_weeks()
  tab.set_storage_full(true)
  tab.reload()
  expect becomes_true(2s, () => text_of(tab, ".toast").contains("bring back your latest play"))
  expect saved_in(tab) == idle_for(1)
  tab.set_storage_full(false)
  tab.reload()
  expect becomes_true(2s, () => text_of(tab, ".date") == "Week 4 of 52")
}

test "a copy doesn't replace what a version with no copies has saved since, nor does a damaged one" {
  tab = open_still()
  tab.press("n")
  expect becomes_true(2s, () => copied_year(tab) == json.encode(idle_for(1)))
  tab.store(:local, year_key, json.encode(idle_for(5)))
  if each(false, true) { tab.store_file(file_key, `{"count": 9, "tex`.bytes) }
  tab.reload()
  wait(2s)
  expect text_of(tab, ".date") == "Week 6 of 52" and saved_in(tab) == idle_for(5)
}

test "a save whose copy was never written is copied when the page next opens" {
  tab = open_saved(idle_for(2))
  tab.store(:local, count_key, "1")
  tab.reload()
  expect becomes_true(2s, () => copied_year(tab) == json.encode(idle_for(2)))
}

test "a year and a list that were saved before there were copies open, and change places" {
  set_time_limit(120s)
  seasons = `["patient_season","patient_season","patient_season","patient_season"]`
  tab = open_still()
  tab.store(:local, year_key, `{"seed":1,"moves":` + seasons + `}`)
  tab.store(
    :local,
    past_key,
    `{"years":[{"record":{"seed":42,"moves":`
      + seasons
      + `},"town_name":"Tesselmouth","progress":{"finished":["artisan",63]}}]}`,
  )
  tab.reload()
  expect text_of(tab, ".town-name, .lost b") == "Cinderham, town no. 1 | 6,906 min"
  tab.click("Past years")
  tab.click(css(".past li button"))
  for _ in 0..2 {
    wait(2s)
    expect text_of(tab, ".town-name, .lost b") == "Tesselmouth, town no. 42 | 6,965 min"
    tab.click("Past years")
    expect text_of(tab, ".past li b") == "Cinderham, town no. 1"
    tab.reload()
  }
}

test "a list that couldn't be saved doesn't erase one that another tab has saved since" {
  set_time_limit(120s)
  tab = open_still()
  tab.set_storage_full(true)
  tab.press("n")
  start_town(tab, 7)
  tab.set_storage_full(false)
  others = list_of(idle_for(3))
  tab.store(:local, past_key, others)
  tab.press("n")
  expect text_of(tab, ".date") == "Week 2 of 52" and tab.stored(:local, past_key) == others
}

test "once there's room again, a change of year keeps the moves that couldn't be saved" {
  set_time_limit(120s)
  warning = "Your changes couldn't be saved on this device."
  tab = open_saved(idle_for(1))
  tab.set_storage_full(true)
  tab.press("n")
  expect tab.has_text(css("body"), warning)
  tab.set_storage_full(false)
  start_town(tab, 7)
  expect not tab.has_text(css("body"), warning) and tab.count(css(".unloaded")) == 0
  tab.reload()
  expect saved_in(tab) == Journal { seed: 7 }
  expect rows_in(tab) == ["Cinderham, town no. 1 Week 3 of 52"]
}

test "a damaged past year opens, and is saved and copied, as far as the damage" {
  damaged = Journal { moves: [:pass_week, :unplan(no_such_street), :pass_week] }
  tab = open_still()
  tab.store(:local, past_key, list_of(damaged))
  open_row(tab, "Cinderham, town no. 1 Week 4 of 52")
  expect text_of(tab, ".date") == "Week 2 of 52" and tab.count(css(".unloaded")) == 0
  expect saved_in(tab) == idle_for(1) and rows_in(tab) == []
  expect becomes_true(2s, () => copied_year(tab) == json.encode(idle_for(1)))
}

test "a tab that missed only a change to the list still makes its move" {
  tab = open_saved(idle_for(1))
  tab.store(:local, past_key, list_of(idle_for(3)), is_heard: false)
  tab.press("n")
  expect saved_in(tab) == idle_for(2) and rows_in(tab) == ["Cinderham, town no. 1 Week 4 of 52"]
}

test "a press is dropped if a save has come or gone unheard, even one that has no move" {
  tab = open_still()
  for text in [json.encode(Journal {}), none] {
    tab.store(:local, year_key, text, is_heard: false)
    tab.press("n")
    expect text_of(tab, ".date") == "Week 1 of 52" and tab.stored(:local, year_key) == text
  }
}
