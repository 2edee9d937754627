import json
import test_tabs { BrowserTab, becomes_true, css, wait }
import ./playing { idle_for, open_saved, open_still, saved_in, text_of }
import ./saves { past_key, year_key }

with test_tabs

// Players' saves are under these keys. Every other test takes them from the code.
test "the keys in the browser's storage never change" {
  expect year_key == "mosaic-road-crew" and past_key == "mosaic-road-crew-past"
  expect count_key == "mosaic-road-crew-count" and file_key == "mosaic-road-crew-backup"
}

fn copied_year(tab: BrowserTab) -> Text? {
  json.decode<Backup>((try tab.stored_file(file_key)).text()).texts.get(year_key)
}

// Plays three weeks, and then leaves the texts as a crash after the first would.
fn lose_two_weeks() -> BrowserTab {
  tab = open_still()
  for _ in 0..3 { tab.press("n") }
  expect becomes_true(2s, () => copied_year(tab) == json.encode(idle_for(3)))
  tab.store(:local, year_key, json.encode(idle_for(1)))
  tab.store(:local, count_key, "1")
  tab
}

test "lost play comes back, with no warning, and isn't brought back again over later play" {
  tab = lose_two_weeks()
  tab.reload()
  expect becomes_true(2s, () => text_of(tab, ".date") == "Week 4 of 52")
  expect tab.count(css(".toast, .unloaded")) == 0
  tab.press("u")
  tab.reload()
  wait(2s)
  expect text_of(tab, ".date") == "Week 3 of 52" and tab.browser_messages() == []
}

test "if there's no room to bring lost play back, the page says so, and tries again next time" {
  tab = lose_two_weeks()
  tab.set_storage_full(true)
  tab.reload()
  expect becomes_true(2s, () => text_of(tab, ".toast").contains("bring back your latest play"))
  expect saved_in(tab) == idle_for(1)
  tab.set_storage_full(false)
  tab.reload()
  expect becomes_true(2s, () => text_of(tab, ".date") == "Week 4 of 52")
}

test "a copy doesn't replace what a version with no copies has saved since, nor does a damaged one" {
  tab = open_still()
  tab.press("n")
  expect becomes_true(2s, () => copied_year(tab) == json.encode(idle_for(1)))
  tab.store(:local, year_key, json.encode(idle_for(5)))
  if each(false, true) { tab.store_file(file_key, `{"count": 9, "tex`.bytes) }
  tab.reload()
  wait(2s)
  expect text_of(tab, ".date") == "Week 6 of 52" and saved_in(tab) == idle_for(5)
}

test "a save whose copy was never written is copied when the page next opens" {
  tab = open_saved(idle_for(2))
  tab.store(:local, count_key, "1")
  tab.reload()
  expect becomes_true(2s, () => copied_year(tab) == json.encode(idle_for(2)))
}

test "a year and a list that were saved before there were copies open, and change places" {
  set_time_limit(120s)
  seasons = `["patient_season","patient_season","patient_season","patient_season"]`
  tab = open_still()
  tab.store(:local, year_key, `{"seed":1,"moves":` + seasons + `}`)
  tab.store(
    :local,
    past_key,
    `{"years":[{"record":{"seed":42,"moves":`
      + seasons
      + `},"town_name":"Tesselmouth","progress":{"finished":["artisan",63]}}]}`,
  )
  tab.reload()
  expect text_of(tab, ".town-name, .lost b") == "Cinderham, town no. 1 | 6,906 min"
  tab.click("Past years")
  tab.click(css(".past li button"))
  for _ in 0..2 {
    wait(2s)
    expect text_of(tab, ".town-name, .lost b") == "Tesselmouth, town no. 42 | 6,965 min"
    tab.click("Past years")
    expect text_of(tab, ".past li b") == "Cinderham, town no. 1"
    tab.reload()
  }
}
