import test_tabs { css }
import ./playing { open_still, text_of }
import ./rules/designs { Design }
import ./rules/game { Game }

with test_tabs

// Plays out the year, and returns the minutes that each week's trips took beyond a smooth week's.
fn minutes_to_the_end(edit year: Game) -> List<Int> {
  smooth = Game(year.town, year.roads.map(_ => Size(0))).traffic().seconds()
  var minutes = List<Int>()
  for _ in 0..52 {
    minutes.push((year.traffic().trips.sum(trip => trip.route.cost) - smooth + 30) / 60)
    year.pass_week()
  }

  minutes
}

test "the chart and the report give the year's real figures" {
  set_time_limit(120s)
  var untouched = game.start(1), mended = game.start(1)
  mended.order(0, :fill(:cobalt))
  mended.order(4, :mosaic(Design { pattern: :chevrons, ground: :cobalt, accent: :saffron }))
  neglected = minutes_to_the_end(edit untouched)
  lost = minutes_to_the_end(edit mended)

  tab = open_still()
  for label in ["Otter Lane", "Quick fill", "Clover Avenue", "Lay a mosaic"] { tab.click(label) }
  for _ in 0..51 { tab.click("Next week") }

  // A click too many mustn't spoil the ending.
  tab.double_click("Next week")
  expect tab.texts(css(".legend b")) == [lost, neglected].map(it => "{it.sum().with_commas()} min")
  expect tab.attribute(css(".week:last-child"), "data-tip") == "Week 52: thaw, {lost[51]} min lost"
  tallest = neglected.max() else 0
  for (bar, minutes) in [(".lost", lost[30]), (".neglected", neglected[30])] {
    style = tab.attribute(css(".week:nth-child(31) {bar}"), "style") else ""
    expect style.contains(" {100 * minutes / tallest}%")
  }

  percent = 100 * (neglected.sum() - lost.sum()) / neglected.sum()
  expect text_of(tab, ".verdict").starts_with("Drivers lost {percent}% less")
  expect text_of(tab, ".award h2, .goal")
    == "Pothole Spectator | Save them 20% to be named Apprentice Patcher."
  expect text_of(tab, "dd") == "1 | 83 | {tab.count(css(".pothole"))}"
  expect tab.count(css(".map .tile")) == 83
  expect not tab.is_visible("Next week")
}
