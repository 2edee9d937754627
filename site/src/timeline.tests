import json
import test_tabs { becomes_true, css, role, wait }
import ./playing { idle_for, minutes_to_the_end, open_saved, open_still, start_town, text_of }
import ./rules/game
import ./saves { year_key }

with test_tabs

test "each town is measured against its own unmended year" {
  set_time_limit(120s)
  var first = game.start(1), seventh = game.start(7), twelfth = game.start(12)
  in_first = minutes_to_the_end(edit first)
  in_seventh = minutes_to_the_end(edit seventh)[..4].sum()
  in_twelfth = minutes_to_the_end(edit twelfth).sum()
  expect in_seventh != in_first[..4].sum() and in_twelfth != in_first.sum()

  // While nothing is mended, the two figures have to agree.
  tab = open_still()
  start_town(tab, 7)
  for _ in 0..4 { tab.click("Next week") }
  expect text_of(tab, ".legend b") == "{in_seventh} min | {in_seventh} min"
  tab.reload()
  expect text_of(tab, ".legend b") == "{in_seventh} min | {in_seventh} min"

  // Another tab plays a whole year in a third town.
  tab.store(:local, year_key, json.encode(idle_for(52, seed: 12)))
  expect becomes_true(5s, () => tab.is_visible("The year is over"))
  expect tab.texts(css(".legend b")) == List.filled(2, "{in_twelfth.with_commas()} min")
  expect text_of(tab, ".verdict") == "Drivers lost as much time as they would have with no repairs."
}

test "the strip has each week's own weather, and marks this week" {
  tab = open_still()
  for _ in 0..3 { tab.click("Next week") }
  expect tab.attribute(css(".week.is-now"), "data-tip") == "Week 4: downpour"
  for week, sky in game.start(1).forecast {
    expect tab.count(css(".week:nth-child({week + 1}) .forecast.sky-{sky.name}")) == 1
  }
}

test "a week's lost minutes can be read with the keyboard" {
  var untouched = game.start(1)
  lost = minutes_to_the_end(edit untouched)
  tab = open_saved(idle_for(2))
  tab.focus("Ribbon")
  for _ in 0..2 { tab.press("tab") }
  wait(1s)
  expect tab.texts(role(:tooltip)) == ["Week 2: fair, {lost[1]} min lost"]
}
