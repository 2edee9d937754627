import test_tabs { becomes_true, css }
import ./playing { drawn_on, open_still, text_of }

with test_tabs

test "undo takes back a week and then an order, even after a reload" {
  tab = open_still()
  for label in ["Otter Lane", "Quick fill", "Next week"] { tab.click(label) }
  tab.reload()
  expect text_of(tab, ".date") == "Week 2 of 52" and drawn_on(tab, 0, ".tile") == 8
  tab.click("Undo")
  expect text_of(tab, ".date, .job") == "Week 1 of 52 | On Otter Lane | Ready for a job"
  tab.click("Undo")
  tab.reload()
  expect tab.is_visible("Cobalt, 90 left") and drawn_on(tab, 0, ".pothole") == 2
  expect tab.is_disabled("Undo")
}

test "two tabs play the same year" {
  (first, second) = (open_still(), open_still())
  for label in ["Otter Lane", "Quick fill"] { first.click(label) }
  expect becomes_true(5s, () => drawn_on(second, 0, ".tile") == 8)
  for label in ["Reed Lane", "Quick fill"] { second.click(label) }
  expect becomes_true(5s, () => text_of(first, ".job") == "On Otter Lane | On Reed Lane")
}

test "the game goes on with a damaged save, or with no room for one" {
  tab = open_still()
  tab.store(:local, "mosaic-road-crew", `{"seed": 0, "moves": 7}`)
  tab.reload()
  tab.set_storage_full(true)
  for _ in 0..2 { tab.click("Next week") }
  expect text_of(tab, ".town-name, .date") == "Cinderham, town no. 1 | Week 3 of 52"
}

test "the news counts the week's new potholes, and goes if the week is undone" {
  tab = open_still()
  before = tab.count(css(".pothole"))
  tab.click("Next week")
  opened = tab.count(css(".pothole")) - before
  expect opened > 1 and text_of(tab, ".news") == "Last week: {opened} new potholes opened."
  tab.click("Undo")
  expect text_of(tab, ".news") == ""
}
