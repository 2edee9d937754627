import test_tabs { css }
import ./playing { idle_for, open_saved, open_still, sample_after, saved_in, text_of }
import ./rules/journal { Journal }

with test_tabs

test "the keys play a week, and are refused whatever the buttons are" {
  tab = open_still()
  for key in ["f", "u", "w", "m"] { tab.press(key) }
  expect tab.has_text(css(".toast"), "Refused: closing it would cut off 2 buildings.")
  expect tab.count(css(".barrier")) == 0
  for key in ["f", "f", "n", "n", "u"] { tab.press(key) }
  expect tab.is_visible("Cobalt, 82 left") and text_of(tab, ".date") == "Week 2 of 52"
  tab.click("Clover Avenue")
  tab.press("m")
  expect tab.count(css(".barrier")) == 2
}

test "pressing F over and over on a busy street shows one warning" {
  tab = open_still()
  for label in ["Otter Lane", "Quick fill"] { tab.click(label) }
  for _ in 0..8 { tab.press("f") }
  expect tab.count(css(".toast")) == 1 and tab.is_visible("There's already work on this street.")
}

test "the keys do nothing behind a dialog" {
  tab = open_still()
  tab.click("Help")
  for key in ["n", "escape", "n"] { tab.press(key) }
  expect text_of(tab, ".date") == "Week 2 of 52"
}

test "once the year is over, no key but undo changes it" {
  set_time_limit(120s)
  tab = open_saved(sample_after(51))
  tab.press("w")
  expect tab.count(css(".highlight")) == 1
  for key in ["n", "n", "w", "f", "m", "p", "l"] { tab.press(key) }
  expect text_of(tab, ".date") == "The year is over" and text_of(tab, "dd") == "10 | 1,340 | 101"
  expect tab.count(css(".highlight, .toast")) == 0
  tab.press("u")
  expect text_of(tab, ".date") == "Week 52 of 52"
}

test "holding U takes back one move" {
  tab = open_still()
  for key in ["w", "f", "n", "n", "n"] { tab.press(key) }
  tab.key_down("u")
  for _ in 0..5 { tab.key_repeat("u") }
  tab.key_up("u")
  expect text_of(tab, ".date") == "Week 3 of 52" and tab.is_visible("Cobalt, 82 left")
}

// Returns the save and the count of toasts, once a key has been held for this many repeats.
fn after_holding(key: Str, repeats: Int) -> (Journal, Int) {
  // That leaves two moves to undo, and two to redo.
  tab = open_saved(idle_for(4))
  for _ in 0..2 { tab.press("u") }
  tab.click("Apple Lane")
  tab.key_down(key)
  for _ in 0..repeats { tab.key_repeat(key) }
  tab.key_up(key)
  outcome = (saved_in(tab), tab.count(css(".toast")))
  tab.close()
  outcome
}

test "any shortcut that's held does just what one press does" {
  set_time_limit(120s)
  key = commands[each(0..commands.size)].keys
  expect after_holding(key, 3) == after_holding(key, 0)
}
