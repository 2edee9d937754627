import test_tabs { css }
import ../playing { choose, idle_for, open_saved, text_of }

with test_tabs

test "a street that has six potholes has no gauge, since it can get no worse" {
  tab = open_saved(idle_for(24))
  choose(tab, "Magpie Lane")
  expect text_of(tab, ".condition") == "Asphalt, 6 potholes"
    and tab.count(css(".gauge, .wear")) == 0
  expect text_of(tab, ".fill .price") == "24 cobalt"
  tab.click("Undo")
  expect text_of(tab, ".condition") == "Asphalt, 5 potholes" and tab.count(css(".gauge")) == 1
  expect text_of(tab, ".wear") == "99% of the way to a new pothole, +33% this week"
}
