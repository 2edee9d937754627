import json
import test_tabs { becomes_true, css, role, wait }
import ./playing { idle_for, open_saved, open_still, start_town, text_of }
import ./rules/designs { Design }
import ./rules/game { Game }
import ./rules/samples { saved_year }
import ./saves { year_key }

with test_tabs

// Plays out the year, and returns the minutes that each week's trips took beyond a smooth week's.
fn minutes_to_the_end(edit year: Game) -> List<Int> {
  smooth = Game(year.town, year.roads.map(_ => Size(0))).traffic().seconds()
  var minutes = List<Int>()
  for _ in 0..52 {
    minutes.push((year.traffic().trips.sum(trip => trip.route.cost) - smooth + 30) / 60)
    year.pass_week()
  }

  minutes
}

test "the chart and the report give the year's real figures" {
  set_time_limit(120s)
  var untouched = game.start(1), mended = game.start(1)
  mended.order(0, :fill(:cobalt))
  mended.order(4, :mosaic(Design { pattern: :chevrons, ground: :cobalt, accent: :saffron }))
  neglected = minutes_to_the_end(edit untouched)
  lost = minutes_to_the_end(edit mended)

  tab = open_still()
  for label in ["Otter Lane", "Quick fill", "Clover Avenue", "Lay a mosaic"] { tab.click(label) }
  for _ in 0..51 { tab.click("Next week") }

  // A click too many mustn't spoil the ending.
  tab.double_click("Next week")
  expect tab.texts(css(".legend b")) == [lost, neglected].map(it => "{it.sum().with_commas()} min")
  expect tab.attribute(css(".week:last-child"), "data-tip") == "Week 52: thaw, {lost[51]} min lost"
  tallest = neglected.max() else 0
  for (bar, minutes) in [(".lost", lost[30]), (".neglected", neglected[30])] {
    style = tab.attribute(css(".week:nth-child(31) {bar}"), "style") else ""
    expect style.contains(" {100 * minutes / tallest}%")
  }

  percent = 100 * (neglected.sum() - lost.sum()) / neglected.sum()
  expect text_of(tab, ".verdict").starts_with("Drivers lost {percent}% less")
  expect text_of(tab, ".award h2, .goal")
    == "Pothole Spectator | Save them 20% to be named Apprentice Patcher."
  expect text_of(tab, "dd") == "1 | 83 | {tab.count(css(".pothole"))}"
  expect tab.count(css(".map .tile")) == 83
  expect not tab.is_visible("Next week")
}

test "each town is measured against its own unmended year" {
  set_time_limit(120s)
  var first = game.start(1), seventh = game.start(7), twelfth = game.start(12)
  in_first = minutes_to_the_end(edit first)
  in_seventh = minutes_to_the_end(edit seventh)[..4].sum()
  in_twelfth = minutes_to_the_end(edit twelfth).sum()
  expect in_seventh != in_first[..4].sum() and in_twelfth != in_first.sum()

  // While nothing is mended, the two figures have to agree.
  tab = open_still()
  start_town(tab, 7)
  for _ in 0..4 { tab.click("Next week") }
  expect text_of(tab, ".legend b") == "{in_seventh} min | {in_seventh} min"
  tab.reload()
  expect text_of(tab, ".legend b") == "{in_seventh} min | {in_seventh} min"

  // Another tab plays a whole year in a third town.
  tab.store(:local, year_key, json.encode(idle_for(52, seed: 12)))
  expect becomes_true(5s, () => tab.is_visible("The year is over"))
  expect tab.texts(css(".legend b")) == List.filled(2, "{in_twelfth.with_commas()} min")
  expect text_of(tab, ".verdict") == "Drivers lost as much time as they would have with no repairs."
}

test "a year that was saved earlier gets the report that it got then" {
  set_time_limit(120s)
  tab = open_still()
  tab.store(:local, year_key, saved_year)
  tab.reload()
  expect text_of(tab, ".town-name") == "Tesselmouth, town no. 42"
  expect text_of(tab, ".legend b") == "6,054 min | 19,154 min"
  expect text_of(tab, ".verdict").starts_with("Drivers lost 68% less")
  expect text_of(tab, ".award h2, .goal")
    == "Street Artisan | Save them 70% to be named Master Mosaicist."
  expect tab.attribute(css(".medals"), "aria-label") == "Rank 4 of 5"
  expect tab.count(css(".medals .is-won")) == 4
  expect text_of(tab, "dd") == "10 | 1,340 | 101"
  expect tab.attribute(css(".shares .glaze-cobalt"), "data-tip") == "228 cobalt"
}

test "the strip has each week's own weather, and marks this week" {
  tab = open_still()
  for _ in 0..3 { tab.click("Next week") }
  expect tab.attribute(css(".week.is-now"), "data-tip") == "Week 4: downpour"
  for week, sky in game.start(1).forecast {
    expect tab.count(css(".week:nth-child({week + 1}) .forecast.sky-{sky.name}")) == 1
  }
}

test "a saving of under 1% isn't reported as a tie" {
  set_time_limit(120s)
  var record = idle_for(52)
  record.moves.insert(50, :order(0, :fill(:plum)))
  tab = open_saved(record)
  expect text_of(tab, ".legend b") == "17,570 min | 17,584 min"
  expect text_of(tab, ".verdict")
    == "Drivers lost slightly less time than they would have with no repairs."
}

test "a week's lost minutes can be read with the keyboard" {
  var untouched = game.start(1)
  lost = minutes_to_the_end(edit untouched)
  tab = open_saved(idle_for(2))
  tab.focus("Ribbon")
  for _ in 0..2 { tab.press("tab") }
  wait(1s)
  expect tab.texts(role(:tooltip)) == ["Week 2: fair, {lost[1]} min lost"]
}
