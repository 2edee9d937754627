import test_tabs
import ../playing { open_still, text_of }

with test_tabs

test "the kiln fires when its panel says that it will" {
  tab = open_still()
  expect text_of(tab, ".firing") == "90 more of each in 13 weeks"
  for _ in 0..12 { tab.press("n") }
  expect text_of(tab, ".firing") == "90 more of each in 1 week" and tab.is_visible("Plum, 90 left")
  tab.press("n")
  expect text_of(tab, ".firing") == "90 more of each in 13 weeks"
    and tab.is_visible("Plum, 180 left")
}
