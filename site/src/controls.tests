import test_tabs { becomes_true, css }
import ./playing { drawn_on, open_saved, open_still, sample_after, saved_in, text_of }
import ./rules/samples { street_named }

with test_tabs

test "redo makes the same moves again, whatever glaze is chosen now" {
  tab = open_still()
  expect tab.is_disabled("Redo")
  for label in ["Otter Lane", "Quick fill", "Next week", "Undo", "Undo"] { tab.click(label) }
  expect tab.is_visible("Cobalt, 90 left")
  for label in ["Teal, 90 left", "Reed Lane", "Redo", "Redo"] { tab.click(label) }
  expect text_of(tab, ".date, .chosen h2") == "Week 2 of 52 | Otter Lane"
  expect tab.is_visible("Cobalt, 82 left") and tab.is_visible("Teal, 90 left")
  expect tab.texts(css(".legend b"))[0] == "7 min" and tab.is_disabled("Redo")
}

test "a refused order leaves the redo, and an accepted one doesn't" {
  tab = open_still()
  for label in ["Otter Lane", "Quick fill", "Next week", "Undo"] { tab.click(label) }
  tab.press("f")
  expect tab.is_visible("There's already work on this street.") and tab.is_enabled("Redo")
  for label in ["Rook Street", "Quick fill"] { tab.click(label) }
  expect tab.is_disabled("Redo")
}

test "the next week, a change of year or another tab's move leaves nothing to redo" {
  set_time_limit(120s)
  (tab, other) = (open_still(), open_still())
  for key in ["n", "u"] { tab.press(key) }
  expect tab.is_enabled("Redo")
  match each("week", "year", "tab") {
    "week" => tab.press("n")
    "year" => for label in ["New town", "Replay this town"] { tab.click(label) }
    else => other.press("n")
  }

  expect becomes_true(5s, () => tab.is_disabled("Redo"))
}

test "undo and redo give back the same page and save, with mosaics and across the year's end" {
  set_time_limit(120s)
  journal = sample_after(each(4, 52))
  tab = open_saved(journal)
  alder_lane = street_named("Alder Lane", seed: 42)
  figures = ".date, .job, .stock, .news, .legend b, dd"
  (shown, tiles) = (text_of(tab, figures), drawn_on(tab, alder_lane, ".glaze-ivory"))
  for _ in 0..3 { tab.press("u") }
  expect text_of(tab, figures) != shown
  for label in ["Ribbon", "Plum accent"] { tab.click(label) }
  for _ in 0..4 { tab.press("r") }
  expect text_of(tab, figures) == shown and saved_in(tab) == journal
  expect tiles > 0 and drawn_on(tab, alder_lane, ".glaze-ivory") == tiles
}
