import test_tabs { css }
import ./playing { open_still, text_of }

with test_tabs

test "the keys play a week, and are refused whatever the buttons are" {
  tab = open_still()
  for key in ["f", "u", "w", "m"] { tab.press(key) }
  expect tab.has_text(css(".toast"), "Refused: closing it would cut off 2 buildings.")
  expect tab.count(css(".barrier")) == 0
  for key in ["f", "f", "n", "n", "u"] { tab.press(key) }
  expect tab.is_visible("Cobalt, 82 left") and text_of(tab, ".date") == "Week 2 of 52"
  tab.click("Clover Avenue")
  tab.press("m")
  expect tab.count(css(".barrier")) == 2
}

test "the keys do nothing behind a dialog" {
  tab = open_still()
  tab.click("Help")
  for key in ["n", "escape", "n"] { tab.press(key) }
  expect text_of(tab, ".date") == "Week 2 of 52"
}
