import test_tabs { css, open_tab, wait }
import ./playing { choose, drawn_on, open_saved, open_still, sample_after, text_of }
import ./rules/game
import ./rules/town

with test_tabs

test "the map has every street and house of the first town" {
  tab = open_tab("/")
  first = town.generate(1)
  expect tab.texts(css(".town-name")) == ["{first.name}, town no. 1"]
  expect tab.count(css(".house")) == first.houses.size
  expect tab.count(css(".curb")) == first.street_count()
  expect tab.count(css(".paved-avenue")) == 10 and tab.count(css(".parapet")) == 3
}

test "each street's potholes are drawn on it as the weeks pass" {
  tab = open_tab("/")
  var year = game.start(1)
  for _ in 0..13 {
    tab.click("Next week")
    year.pass_week()
  }

  expect text_of(tab, ".date, .outlook") == "Week 14 of 52 | Summer · {year.forecast[13].label}"
  expect tab.count(css(".map.season-summer.sky-downpour")) == 1
  for street, road in year.roads { expect drawn_on(tab, street, ".pothole") == road.holes }
}

test "the card describes the street that was last chosen" {
  tab = open_tab("/")
  expect tab.is_visible("Pick a street to mend")

  // Five cars on a lane wear it by 40, and the rain by 12, where 1000 opens a pothole.
  tab.click("Otter Lane")
  expect text_of(tab, ".load, .condition") == "5 cars, 0 trucks | Asphalt, 2 potholes"
  expect text_of(tab, ".wear") == "35% of the way to a new pothole, +5% this week"

  // On an avenue, 11 cars and 3 trucks wear it by 33 and 54.
  choose(tab, "Clover Avenue")
  expect text_of(tab, ".load, .condition") == "11 cars, 3 trucks | Asphalt, no potholes"
  expect text_of(tab, ".wear") == "41% of the way to a new pothole, +9% this week"
}

test "the traffic moves, unless less motion is asked for" {
  is_still = each(false, true)
  tab = if is_still { open_still() } else { open_tab("/") }
  first_vehicle = css(".moving > g:first-of-type")
  before = tab.attribute(first_vehicle, "transform")
  wait(200ms)
  expect (tab.attribute(first_vehicle, "transform") == before) == is_still
}

test "the page fits a phone, where a street can be picked after zooming in" {
  tab = open_still()
  tab.resize(360, 740)
  for label in ["Zoom in", "Pear Avenue", "Lay a mosaic", "Next week"] { tab.click(label) }
  expect text_of(tab, ".condition") == "Closed for 2 more weeks"
  expect not tab.overflows_horizontally(css("html"))
}

test "long street names and the bar of buttons fit the smallest phone" {
  set_time_limit(120s)
  tab = open_saved(sample_after(51))
  tab.resize(320, 640)
  button = tab.bounding_box("Next week")
  expect tab.has_text(css(".crews"), "Thimble Avenue") and button.x + button.width <= 320.0
  expect not tab.overflows_horizontally(css("html"))
}

test "whatever has a tooltip can take the keyboard's focus, during the year and after it" {
  set_time_limit(120s)
  tab = open_saved(sample_after(each(3, 52)))
  tab.press("w")
  expect tab.count(css("[data-tip]")) > 52
  expect tab.count(css(`[data-tip]:not(button, [tabindex="0"])`)) == 0
}

test "the page survives being used at random" {
  set_time_limit(120s)
  open_still().run_random_steps(60)
}
