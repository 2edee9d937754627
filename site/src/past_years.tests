import json
import test_tabs { BrowserTab, becomes_true, css, wait }
import ./playing {
  idle_for, open_row, open_saved, open_still, rows_in, sample_after, saved_in, start_town, text_of,
}
import ./rules/past { PastYear }
import ./rules/town { Seed }
import ./saves { past_key, year_key }

with test_tabs

fn row_in_week_2(seed: Int) -> Text {
  "{town.generate(Seed(seed)).name}, town no. {seed} Week 2 of 52"
}

test "an empty list says what it's for, and how many it holds" {
  tab = open_still()
  start_town(tab, 42)
  tab.click("Past years")
  expect tab.count(css(".past li")) == 0 and tab.has_text(css(".past"), "holds 12 years")
  expect text_of(tab, ".past .empty").starts_with("When you start another year")
}

test "a finished year outlasts a new town and a reload, and opens with its Undo" {
  set_time_limit(120s)
  tab = open_saved(idle_for(52))
  start_town(tab, 42)
  tab.reload()
  row = "Cinderham, town no. 1 Pothole Spectator, 0% saved"
  expect rows_in(tab) == [row]
  open_row(tab, row)
  expect tab.texts(css(".legend b"))[0] == "17,584 min" and rows_in(tab) == []
  tab.click("Undo")
  expect text_of(tab, ".date") == "Week 52 of 52"
}

test "a row has its own town's rank and percentage, and opens just the year that was saved" {
  set_time_limit(120s)
  tab = open_saved(sample_after(52))
  start_town(tab, 1)
  for label in ["Otter Lane", "Quick fill"] { tab.click(label) }
  open_row(tab, "Tesselmouth, town no. 42 Street Artisan, 68% saved")
  expect saved_in(tab) == sample_after(52)
  expect rows_in(tab) == ["Cinderham, town no. 1 Week 1 of 52"]
}

test "a thirteenth year pushes out the oldest, and opening a row pushes out none" {
  set_time_limit(120s)
  tab = open_still()
  for seed in 1..=13 {
    start_town(tab, seed)
    tab.click("Next week")
  }

  start_town(tab, 14)
  expect rows_in(tab) == List.filled_by(12, index => row_in_week_2(13 - index))
  tab.click("Next week")
  open_row(tab, row_in_week_2(2))
  expect rows_in(tab) == List.filled_by(12, index => row_in_week_2(14 - index))
}

test "the same year is listed once, and offered back once" {
  tab = open_still()
  for _ in 0..2 {
    for label in ["Next week", "New town", "Replay this town"] { tab.click(label) }
  }

  expect rows_in(tab) == [row_in_week_2(1)] and tab.count(css(".toast")) == 1
}

test "Bring it back does what opening the row does, and then neither is left" {
  set_time_limit(120s)
  tab = open_still()
  tab.click("Next week")
  start_town(tab, 7)
  tab.click("Next week")
  if each(true, false) { tab.click("Bring it back") } else { open_row(tab, row_in_week_2(1)) }
  expect saved_in(tab) == idle_for(1) and rows_in(tab) == [row_in_week_2(7)]
  expect tab.count(css(".toast")) == 1 and tab.has_text(css(".toast"), town.generate(7).name)
}

test "every tab sees the same list, even while it's open" {
  set_time_limit(120s)
  (first, second) = (open_still(), open_still())
  second.click("Past years")
  first.click("Next week")
  start_town(first, 7)
  expect becomes_true(5s, () => second.texts(css(".past li")) == [row_in_week_2(1)])
  second.click(css(".past li button"))
  expect becomes_true(5s, () => text_of(first, ".town-name") == "Cinderham, town no. 1")
  expect rows_in(first) == [] and first.count(css(".toast")) == 0
}

test "a list that can't be read gets a warning, and doesn't harm the year being played" {
  set_time_limit(120s)
  warning =
    "Your past years couldn't be read. The next year that you replace will start a new list."
  damage = each(`{"years": [{"record": {"seed": 3, "mo`, `{"years": 7}`, `{}`)
  tab = open_saved(sample_after(2))
  expect not tab.is_visible(warning)
  tab.store(:local, past_key, damage)
  if each(false, true) { tab.reload() } else { wait(1s) }
  expect text_of(tab, ".unloaded") == warning and text_of(tab, ".date") == "Week 3 of 52"
  tab.click("Past years")
  expect tab.has_text(css(".past"), warning) and tab.count(css(".past .empty")) == 0
  for label in ["Close", "Next week"] { tab.click(label) }
  expect saved_in(tab).moves == sample_after(2).moves + [:pass_week]
  expect tab.stored(:local, past_key) == damage

  start_town(tab, 7)
  tab.reload()
  expect rows_in(tab) == ["Tesselmouth, town no. 42 Week 4 of 52"] and saved_in(tab).seed == 7
  expect not tab.is_visible(warning) and tab.stored(:local, "{past_key}.unread") == damage
}

test "a tab that missed another's moves doesn't lose them by starting a year" {
  tab = open_saved(sample_after(1))
  tab.click("New town")
  tab.store(:local, year_key, json.encode(sample_after(2)), is_heard: false)
  tab.click("Start")
  expect rows_in(tab) == ["Tesselmouth, town no. 42 Week 3 of 52"]
  expect saved_in(tab).moves.is_empty() and text_of(tab, ".date") == "Week 1 of 52"
}

test "a tab that missed another's opening of a row doesn't open it again, and push a year out" {
  set_time_limit(120s)
  listed = List.filled_by(13, index => PastYear {
    journal: idle_for(1, seed: Seed(index + 1)),
    town_name: town.generate(Seed(index + 1)).name,
    progress: :in_week(2),
  })

  tab = open_saved(listed[12].journal)
  tab.store(:local, past_key, json.fill(`{"years":?}`, listed[..12]))
  tab.click("Past years")

  // The other tab opens town 1, and plays a week.
  played_on = idle_for(2)
  tab.store(:local, past_key, json.fill(`{"years":?}`, listed[1..]), is_heard: false)
  tab.store(:local, year_key, json.encode(played_on), is_heard: false)
  tab.click(css(".past li button", text: row_in_week_2(1)))
  expect rows_in(tab) == List.filled_by(12, index => row_in_week_2(index + 2))
  expect saved_in(tab) == played_on and text_of(tab, ".date") == "Week 3 of 52"
}

test "tabs that replace the year at the same moment lose none" {
  set_time_limit(120s)
  first = open_saved(idle_for(1, seed: 2))
  start_town(first, 3)
  first.press("n")
  (second, third) = (open_still(), open_still())
  first.click("Past years")
  for tab in [second, third] { tab.click("New town") }
  first.click(css(".past li button"))
  for tab in [second, third] { tab.click("Start") }
  wait(1s)
  for tab in [first, second, third] { expect rows_in(tab) == [row_in_week_2(2), row_in_week_2(3)] }
}
