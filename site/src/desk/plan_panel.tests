import test_tabs { becomes_true, css }
import ../playing {
  choose, idle_for, open_row, open_saved, open_still, plan_each, planned_on, saved_in, start_town,
  text_of,
}
import ../rules/game
import ../rules/journal { Journal, Move }
import ../rules/samples { street_named }

with test_tabs

test "changes to the plan are moves, for Undo, Redo and Past years" {
  set_time_limit(120s)
  reordered: List<Text> = ["Garnet Street", "Linden Street", "Potter Avenue"]
  tab = open_still()
  plan_each(tab, ["Garnet Street", "Potter Avenue", "Linden Street"])
  tab.click("Move Linden Street up")
  tab.click("Lay a mosaic")
  expect planned_on(tab) == ["Garnet Street", "Potter Avenue"]
  tab.click("Undo")
  expect planned_on(tab) == reordered
  for (name, warning) in [
    ("Otter Lane", "closing it would cut off 2 buildings"),
    ("Garnet Street", "This street is already planned."),
  ] {
    choose(tab, name)
    expect tab.is_disabled("Plan it") and text_of(tab, ".unplannable").contains(warning)
    tab.press("p")
    expect text_of(tab, ".toast").contains(warning)
  }

  expect tab.is_enabled("Redo") and saved_in(tab).moves.size == 4
  start_town(tab, 42)
  expect tab.is_visible("Your year in Cinderham was moved to Past years.")
  expect planned_on(tab) == [] and tab.count(css(".planned")) == 0
  open_row(tab, "Cinderham, town no. 1 Week 1 of 52")
  expect planned_on(tab) == reordered
}

test "a row keeps the design that it was planned with, and its name chooses its street" {
  tab = open_still()
  for label in ["Clover Avenue", "Checks", "Plum accent"] { tab.click(label) }
  tab.press("p")
  for label in ["Teal, 90 left", "Ribbon", "Otter Lane"] { tab.click(label) }
  expect text_of(tab, ".plan .price") == "38 cobalt | 37 plum"
  expect text_of(tab, ".stock") == "90 | 90 | 90 | 90 | 90 | 90"
  expect text_of(tab, ".job") == "Ready for a job | Ready for a job"
  tab.click(css(".plan button", text: "Clover Avenue"))
  expect text_of(tab, ".chosen h2") == "Clover Avenue"
}

test "the desk and the map follow the plan through removing, undoing, reloading and another tab" {
  set_time_limit(120s)
  (tab, other) = (open_still(), open_still())
  plan_each(tab, ["Clover Avenue", "Garnet Street"])
  clover_mark = "[data-planned=\"{street_named("Clover Avenue")}\"] text"
  expect text_of(tab, clover_mark) == "1" and tab.is_disabled("Move Clover Avenue up")
  tab.click("Move Garnet Street up")
  expect text_of(tab, clover_mark) == "2" and tab.count(css(".planned")) == 2
  tab.click("Remove Clover Avenue")
  expect planned_on(tab) == ["Garnet Street"] and text_of(tab, clover_mark) == ""
  tab.reload()
  tab.click("Undo")
  expect text_of(tab, ".chosen h2") == "Clover Avenue"
  expect becomes_true(5s, () => planned_on(other) == ["Garnet Street", "Clover Avenue"])
}

test "a row says why it can't begin now, and a street that's being filled can be planned" {
  set_time_limit(120s)
  tab = open_still()
  for label in ["Rook Street", "Quick fill", "Plan it", "Cobalt accent"] { tab.click(label) }
  plan_each(tab, ["Goose Avenue"])
  expect text_of(tab, ".waiting")
    == "Not yet: there's already work on this street. | Not yet: not enough cobalt tiles."
  for label in ["Otter Lane", "Quick fill"] { tab.click(label) }
  expect text_of(tab, ".plan li:last-child .waiting") == "Not yet: both crews are busy this week."
  tab.click("Next week")
  expect text_of(tab, ".plan li:first-child .waiting") == ""
}

test "the plan goes when the year ends, and takes no more" {
  set_time_limit(120s)
  tab = open_saved(idle_for(51))
  plan_each(tab, ["Garnet Street"])
  expect tab.count(css(".plan, .planned")) == 2
  tab.click("Next week")
  choose(tab, "Clover Avenue")
  tab.press("p")
  expect tab.count(css(".plan, .planned")) == 0 and tab.has_text(css(".toast"), "The year is over.")
}

test "holding Enter on a row's button moves it just one place" {
  tab = open_still()
  plan_each(tab, ["Garnet Street", "Potter Avenue", "Linden Street"])
  tab.focus("Move Linden Street up")
  tab.key_down("enter")
  for _ in 0..3 { tab.key_repeat("enter") }
  tab.key_up("enter")
  expect planned_on(tab) == ["Garnet Street", "Linden Street", "Potter Avenue"]
  expect tab.is_focused("Move Linden Street up")
}

test "a full plan fits the smallest phone, and takes no ninth" {
  set_time_limit(120s)
  tab = open_saved(Journal { seed: 42 })
  tab.resize(320, 700)
  for street in game.start(42).town.layout.streets.sorted_by(it => -it.name.size) {
    if planned_on(tab).size == 8 { break }
    choose(tab, street.name)
    if street.name != "Honey Avenue" and tab.is_enabled("Plan it") { tab.click("Plan it") }
  }

  choose(tab, "Honey Avenue")
  expect not tab.overflows_horizontally(css("html, .desk, .panel"))
  tab.press("p")
  expect tab.is_disabled("Plan it") and planned_on(tab).size == 8
  expect tab.has_text(css(".toast"), "The plan already has eight mosaics.")
}

test "a double click on Quick fill doesn't land on Plan it" {
  tab = open_still()
  tab.click("Rook Street")
  fill = tab.bounding_box("Quick fill")
  tab.click("Quick fill")
  expect not tab.bounding_box("Plan it").overlaps(fill)
}
