import test_tabs { css, open_tab }
import ./rules/town

with test_tabs

test "the map has every street and house of the first town" {
  tab = open_tab("/")
  first = town.generate(1)
  expect tab.texts(css(".town-name")) == ["{first.name}, town no. 1"]
  expect tab.count(css(".house")) == first.houses.size
  expect tab.count(css(".curb")) == first.street_count()
  expect tab.count(css(".paved-avenue")) == 10 and tab.count(css(".parapet")) == 3
}
