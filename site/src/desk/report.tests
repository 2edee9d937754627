import test_tabs { css }
import ../playing {
  idle_for, minutes_to_the_end, open_saved, open_still, plan_each, rows_in, settled, start_town,
  text_of,
}
import ../rules/designs { Design }
import ../rules/game
import ../rules/samples { saved_year, street_named }
import ../saves { year_key }

test "the verdict says less, more or as much just when that's so" (neglected: u16, other: u16) {
  lost = max(each(Int(other), Int(neglected) + each(-1, 0, 1)), 0)
  said = verdict(Score { lost, lost_if_neglected: neglected })
  expect said.contains("less time") == (lost < neglected)
  expect said.contains("more time") == (lost > neglected)
  expect said.contains("as much time") == (lost == neglected)
  expect not said.contains(" 0%") and not said.contains("-")
}

test "the report and the chart give the year's real figures" with test_tabs {
  set_time_limit(120s)
  var untouched = game.start(1), mended = game.start(1)
  mended.order(street_named("Otter Lane"), :fill(:cobalt))
  mended.order(
    street_named("Clover Avenue"),
    :mosaic(Design { pattern: :chevrons, ground: :cobalt, accent: :saffron }),
  )
  neglected = minutes_to_the_end(edit untouched)
  lost = minutes_to_the_end(edit mended)

  tab = open_still()
  for label in ["Otter Lane", "Quick fill", "Clover Avenue", "Lay a mosaic"] { tab.click(label) }
  for _ in 0..51 { tab.click("Next week") }

  // A click too many mustn't spoil the ending.
  tab.double_click("Next week")
  expect tab.texts(css(".legend b")) == [lost, neglected].map(it => "{it.sum().with_commas()} min")
  expect tab.attribute(css(".week:last-child"), "data-tip") == "Week 52: thaw, {lost[51]} min lost"
  tallest = neglected.max() else 0
  for (bar, minutes) in [(".lost", lost[30]), (".neglected", neglected[30])] {
    style = tab.attribute(css(".week:nth-child(31) {bar}"), "style") else ""
    expect style.contains(" {100 * minutes / tallest}%")
  }

  percent = 100 * (neglected.sum() - lost.sum()) / neglected.sum()
  expect text_of(tab, ".verdict").starts_with("Drivers lost {percent}% less")
  expect text_of(tab, ".award h2, .goal")
    == "Pothole Spectator | Save them 20% to be named Apprentice Patcher."
  expect text_of(tab, "dd") == "1 | 83 | {tab.count(css(".pothole"))}"
  expect tab.count(css(".map .tile")) == 83
  expect not tab.is_visible("Next week")
}

test "a year that was saved earlier gets the report that it got then" with test_tabs {
  set_time_limit(120s)
  tab = open_still()
  tab.store(:local, year_key, saved_year)
  tab.reload()
  expect text_of(tab, ".town-name") == "Tesselmouth, town no. 42"
  expect text_of(tab, ".legend b") == "6,054 min | 19,154 min"
  expect text_of(tab, ".verdict").starts_with("Drivers lost 68% less")
  expect text_of(tab, ".award h2, .goal")
    == "Street Artisan | Save them 70% to be named Master Mosaicist."
  expect tab.attribute(css(".medals"), "aria-label") == "Rank 4 of 5"
  expect tab.count(css(".medals .is-won")) == 4
  expect text_of(tab, "dd") == "10 | 1,340 | 101"
  expect tab.attribute(css(".shares .glaze-cobalt"), "data-tip") == "228 cobalt"
}

test "a saving of under 1% isn't reported as a tie" with test_tabs {
  set_time_limit(120s)
  var journal = idle_for(52)
  journal.moves.insert(50, :order(street_named("Otter Lane"), :fill(:plum)))
  tab = open_saved(journal)
  expect text_of(tab, ".legend b") == "17,570 min | 17,584 min"
  expect text_of(tab, ".verdict")
    == "Drivers lost slightly less time than they would have with no repairs."
}

test "two planned mosaics and the foreman can earn the top rank, which has no next goal"
    with test_tabs {
  set_time_limit(120s)
  tab = open_still()
  start_town(tab, 42)
  plan_each(tab, ["Willow Avenue", "Clay Avenue"])
  expect settled(tab, ".projection .figures") == "5,505 min lost, 71% saved"
  for _ in 0..4 { tab.click("Leave the season to the foreman") }
  expect text_of(tab, ".award h2") == "Master Mosaicist" and tab.count(css(".goal")) == 0
  expect tab.count(css(".medals span")) == 5 and tab.count(css(".medals .is-won")) == 5
  expect text_of(tab, ".legend b") == "5,505 min | 19,154 min"
  start_town(tab, 1)
  expect rows_in(tab) == ["Tesselmouth, town no. 42 Master Mosaicist, 71% saved"]
}

test "a year that's worse than no repairs is a loss in the projection, the report and its row"
    with test_tabs {
  set_time_limit(120s)
  tab = open_saved(idle_for(49))
  for label in ["Harp Bridge", "Lay a mosaic", "Next week", "Next week"] { tab.click(label) }
  expect settled(tab, ".projection .figures") == "17,913 min lost, -1% saved"
  tab.click("Next week")
  expect text_of(tab, ".legend b") == "18,049 min | 17,584 min"
  expect text_of(tab, ".verdict")
    == "Drivers lost 2% more time than they would have with no repairs."
  start_town(tab, 42)
  expect rows_in(tab) == ["Cinderham, town no. 1 Pothole Spectator, -2% saved"]
}
