import json
import test_tabs { BrowserTab, becomes_true, css }
import ./playing {
  choose, drawn_on, open_row, open_saved, open_still, plan_each, planned_on, projection_on,
  saved_in, text_of,
}
import ./rules/game
import ./rules/journal { Journal, Move }
import ./rules/samples { street_named }
import ./saves { past_key, year_key }

with test_tabs

const leave_week = "Leave this week to the foreman"
const leave_season = "Leave the season to the foreman"

fn progress(tab: BrowserTab) -> Text { text_of(tab, ".date, .legend .lost b") }

test "the foreman's week fills the two worst streets, and is one move" {
  tab = open_still()
  expect projection_on(tab) == "6,906 min | 60%"
  tab.click(leave_week)
  expect progress(tab) == "Week 2 of 52 | 7 min" and projection_on(tab) == "6,906 min | 60%"
  expect text_of(tab, ".news").ends_with(" The foreman began work on Otter Lane and Reed Lane.")
  expect text_of(tab, ".stock") == "82 | 82 | 90 | 90 | 90 | 90"
  tab.click("Undo")
  expect text_of(tab, ".date, .stock") == "Week 1 of 52 | 90 | 90 | 90 | 90 | 90 | 90"
  expect tab.is_disabled("Undo")
}

test "the foreman passes over the worst street while it has one pothole" {
  set_time_limit(120s)
  tab = open_still()
  for label in [leave_week, "Worst street"] { tab.click(label) }
  willow = street_named("Willow Avenue")
  expect text_of(tab, ".chosen h2") == "Willow Avenue" and drawn_on(tab, willow, ".pothole") == 1
  tab.press("l")
  expect text_of(tab, ".news").ends_with(" The foreman began work on Apple Lane and Magpie Lane.")
  expect drawn_on(tab, willow, ".pothole") == 1 and drawn_on(tab, willow, ".patch") == 0
  expect text_of(tab, ".stock") == "82 | 82 | 82 | 74 | 90 | 90"
  expect projection_on(tab) == "6,906 min | 60%"
}

test "both crews rest if no street has two potholes, and the player can still fill one" {
  set_time_limit(120s)
  tab = open_still()
  for _ in 0..3 { tab.click(leave_week) }
  holes = List.filled_by(game.start(1).roads.size, street => drawn_on(tab, street, ".pothole"))
  expect holes.filter(count => count > 0) == List.filled(8, 1)
  stocks = text_of(tab, ".stock")
  tab.click(leave_week)
  expect progress(tab) == "Week 5 of 52 | 53 min" and text_of(tab, ".stock") == stocks
  expect not text_of(tab, ".news").contains("foreman")
  for label in ["Undo", "Worst street"] { tab.click(label) }
  expect text_of(tab, ".chosen h2") == "Hazel Bridge" and tab.is_visible("Cobalt, 82 left")
  tab.click("Quick fill")
  expect tab.is_visible("Cobalt, 78 left") and projection_on(tab).starts_with("6,969 min")
}

test "the second crew rests rather than fill a busy street's lone pothole" {
  set_time_limit(120s)
  tab = open_saved(Journal { seed: 42 })
  for _ in 0..2 { tab.click(leave_week) }
  var journal = saved_in(tab)
  bramble = street_named("Bramble Bridge", seed: 42)
  garnet = street_named("Garnet Street", seed: 42)
  load = journal.replay().traffic().loads[bramble]
  expect drawn_on(tab, bramble, ".pothole") == 1 and load.cars + load.trucks == 32
  tab.click(leave_week)
  expect text_of(tab, ".news").ends_with(" The foreman began work on Garnet Street.")
  expect drawn_on(tab, garnet, ".patch .glaze-plum") == 8 and drawn_on(tab, bramble, ".patch") == 0
  expect text_of(tab, ".stock") == "82 | 82 | 82 | 82 | 82 | 90"
}

test "each of the foreman's seasons is one move, even after a reload" {
  set_time_limit(120s)
  tab = open_saved(Journal { seed: 42 })
  for reached in [
    "Week 14 of 52 | 969 min",
    "Week 27 of 52 | 2,593 min",
    "Week 40 of 52 | 4,425 min",
    "The year is over | 6,965 min",
  ] {
    expect projection_on(tab) == "6,965 min | 63%"
    tab.click(leave_season)
    expect progress(tab) == reached
  }

  expect not tab.is_visible(leave_week) and not tab.is_visible(leave_season)
  expect tab.count(css(".projection")) == 0 and text_of(tab, ".award h2") == "Street Artisan"
  tab.reload()
  tab.click("Undo")
  expect progress(tab) == "Week 40 of 52 | 4,425 min"
  tab.click("Redo")
  expect progress(tab) == "The year is over | 6,965 min"
}

test "a mosaic that would cut buildings off waits until the one before it has set" {
  set_time_limit(120s)
  tab = open_still()
  plan_each(tab, ["Cooper Lane", "Rook Street"])
  expect projection_on(tab).starts_with("6,732 min")
  (cooper, rook) = (street_named("Cooper Lane"), street_named("Rook Street"))
  expect drawn_on(tab, cooper, ".pothole") == 0
  tab.press("l")
  choose(tab, "Cooper Lane")
  expect text_of(tab, ".condition") == "Closed for 2 more weeks"
  expect drawn_on(tab, street_named("Otter Lane"), ".patch .glaze-teal") == 8
    and tab.is_visible("Cobalt, 63 left")
  expect text_of(tab, ".waiting") == "Not yet: closing it would cut off 4 buildings."
  for _ in 0..2 {
    expect projection_on(tab).starts_with("6,732 min")
    tab.press("l")
  }

  expect planned_on(tab) == ["Rook Street"] and drawn_on(tab, rook, ".pothole") == 1
  tab.press("l")
  expect planned_on(tab) == [] and tab.is_visible("Cobalt, 17 left")
  expect projection_on(tab).starts_with("6,732 min")
}

test "the foreman leaves the chosen glazes and pattern alone, and another tab follows" {
  set_time_limit(120s)
  (tab, other) = (open_still(), open_still())
  plan_each(tab, ["Garnet Street"])
  for label in ["Ivory, 90 left", "Plum accent", "Waves", leave_season] { tab.click(label) }
  for chosen in [".stock.glaze-ivory", ".glaze-plum:not(.stock)", `[aria-label="Waves"]`] {
    expect tab.attribute(css(".choices > {chosen}"), "aria-pressed") == "true"
  }

  expect becomes_true(5s, () => text_of(other, ".date") == "Week 14 of 52")
  figures = ".legend b, .stock, .news, .plan"
  expect text_of(other, figures) == text_of(tab, figures)
}

test "holding Enter on a foreman's button makes one move" {
  (label, move) = each((leave_week, Move.patient_week), (leave_season, Move.patient_season))
  tab = open_still()
  tab.focus(label)
  tab.key_down("enter")
  for _ in 0..3 { tab.key_repeat("enter") }
  tab.key_up("enter")
  expect saved_in(tab).moves == [move]
}

test "at 1280 by 800, the map, both repairs and the foreman's buttons show, even with a full plan" {
  set_time_limit(120s)
  tab = open_saved(Journal { seed: 6, moves: [:patient_week] })
  tab.resize(1280, 800)
  names = game.start(6).town.layout.streets.map(street => street.name)
  for name in names {
    if planned_on(tab).size == 8 { break }
    choose(tab, name)
    if tab.is_enabled("Plan it") { tab.click("Plan it") }
  }

  // This street has the longest kind of detour, and neither button takes it.
  for label in ["Cobalt accent", "Dove Avenue"] { tab.click(label) }
  expect planned_on(tab).size == 8 and tab.count(css(".mosaic p")) == 4
  expect tab.bounding_box(css("h1")).y > 0.0
  for target in [
    css(".frame"),
    css(".offer.fill"),
    css(".offer.mosaic"),
    leave_week,
    leave_season,
  ] {
    box = tab.bounding_box(target)
    expect box.y + box.height <= 800.0 and box.x + box.width <= 1280.0
  }
}

test "tabs that plan and call the foreman at the same moment end up with one year and projection" {
  set_time_limit(120s)
  tabs = [open_still(), open_still(), open_still()]
  for tab in tabs { choose(tab, "Garnet Street") }
  for index, key in ["p", "l", "p"] { tabs[index].press(key) }
  figures = ".date, .stock, .plan"
  expect becomes_true(5s, () => tabs.all(tab => text_of(tab, figures) == text_of(tabs[0], figures)))
  fresh = open_still()
  expect not saved_in(fresh).moves.is_empty()
    and text_of(fresh, figures) == text_of(tabs[0], figures)
  for tab in tabs { expect projection_on(tab) == projection_on(fresh) }
}

// This is just as the page saved it when the foreman was eager, and filled a lone pothole too.
const eager_year =
  `{"seed":42,"moves":["foreman_season","foreman_season","foreman_season","foreman_season"]}`

test "a year that the eager foreman ran opens, undoes and redoes just as it was played" {
  set_time_limit(120s)
  tab = open_still()
  tab.store(:local, year_key, eager_year)
  tab.reload()
  expect progress(tab) == "The year is over | 8,461 min" and tab.count(css(".unloaded")) == 0
  for reached in [
    "Week 40 of 52 | 5,482 min",
    "Week 27 of 52 | 2,858 min",
    "Week 14 of 52 | 867 min",
  ] {
    tab.click("Undo")
    expect progress(tab) == reached
  }

  for _ in 0..3 { tab.click("Redo") }
  expect progress(tab) == "The year is over | 8,461 min"
  expect tab.stored(:local, year_key) == eager_year
}

test "a year that the eager foreman began goes on with the patient one, and ends on its projection" {
  set_time_limit(120s)
  tab = open_still()
  tab.store(:local, year_key, `{"seed":1,"moves":["foreman_week","foreman_week"]}`)
  tab.reload()

  // In that second week, the eager foreman filled Willow Avenue's lone pothole.
  expect drawn_on(tab, street_named("Willow Avenue"), ".patch") == 1
  (promised, _) = projection_on(tab).cut_text(" | ")
  tab.press("l")
  for _ in 0..4 { tab.click(leave_season) }
  expect saved_in(tab).moves
    == List.filled(2, Move.eager_week) + [Move.patient_week] + List.filled(4, Move.patient_season)
  tab.reload()
  expect progress(tab) == "The year is over | {promised}"
}

test "a past year that the eager foreman ran opens with the score in its row" {
  set_time_limit(120s)
  tab = open_still()
  tab.store(
    :local,
    past_key,
    json.fill(
      `{"years":[{"record":?,"town_name":"Tesselmouth","progress":{"finished":["setter",55]}}]}`,
      json.decode<json.RawJson>(eager_year),
    ),
  )

  tab.reload()
  open_row(tab, "Tesselmouth, town no. 42 Tile Setter, 55% saved")
  expect progress(tab) == "The year is over | 8,461 min"
  expect text_of(tab, ".award h2") == "Tile Setter" and tab.has_text(css(".verdict"), "55% less")
}
