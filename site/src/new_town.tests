import test_tabs { BrowserTab, css, wait }
import ./playing { open_saved, open_still, rows_in, sample_after, saved_in, start_town, text_of }

with test_tabs

test "a new town needs a real number, and starts from nothing" {
  tab = open_still()
  for label in ["Otter Lane", "Quick fill", "Next week", "New town"] { tab.click(label) }
  for mistake in ["", "0", "10000", "seven"] {
    tab.type("Town number", mistake)
    tab.press("enter")
    expect text_of(tab, ".town-name") == "Cinderham, town no. 1"
  }

  tab.type("Town number", "7")
  tab.click("Start")
  expect text_of(tab, ".town-name, .date") == "{town.generate(7).name}, town no. 7 | Week 1 of 52"
  expect text_of(tab, ".stock") == "90 | 90 | 90 | 90 | 90 | 90"
  expect tab.is_visible("Pick a street to mend")
}

test "canceling keeps the year, and replaying keeps only the town" {
  tab = open_still()
  for label in ["Next week", "New town", "Cancel"] { tab.click(label) }
  expect text_of(tab, ".date") == "Week 2 of 52"
  for label in ["New town", "Replay this town"] { tab.click(label) }
  expect text_of(tab, ".town-name, .date") == "Cinderham, town no. 1 | Week 1 of 52"
}

test "a new town is saved before its first move, and is the one that's replayed" {
  tab = open_still()
  tab.click("Next week")
  start_town(tab, 42)
  tab.reload()
  expect text_of(tab, ".town-name, .date") == "Tesselmouth, town no. 42 | Week 1 of 52"
  for label in ["Next week", "New town", "Replay this town"] { tab.click(label) }
  expect text_of(tab, ".town-name, .date") == "Tesselmouth, town no. 42 | Week 1 of 52"
}

test "a year that's cleared by one Enter too many can be brought back" {
  tab = open_still()
  for label in ["Otter Lane", "Quick fill", "Next week"] { tab.click(label) }
  tab.press_in("New town", "enter")
  tab.press("enter")
  expect text_of(tab, ".date") == "Week 1 of 52"
  expect tab.is_visible("Your year in Cinderham was moved to Past years.")
  wait(25s)
  tab.click("Bring it back")
  tab.reload()
  expect text_of(tab, ".town-name, .date") == "Cinderham, town no. 1 | Week 2 of 52"
  expect tab.is_visible("Cobalt, 82 left")
}

test "however a year is replaced, it can be brought back whole, and so can the one that replaced it" {
  set_time_limit(120s)
  (weeks, opener, starter) = each(
    (0, "New town", "Start"),
    (3, "New town", "Replay this town"),
    (52, "Play another year", "Start"),
    (52, "Play another year", "Replay this town"),
  )
  first = sample_after(weeks)
  tab = open_saved(first)
  shown = text_of(tab, ".town-name, .date, .job, .legend b")
  for label in [opener, starter, "Next week"] { tab.click(label) }
  second = saved_in(tab)
  expect second.moves == [:pass_week]

  tab.click("Bring it back")
  expect saved_in(tab) == first and text_of(tab, ".town-name, .date, .job, .legend b") == shown
  tab.click("Bring it back")
  expect saved_in(tab) == second and text_of(tab, ".date") == "Week 2 of 52"
}

test "looking through other towns doesn't take away the offer of a played year" {
  set_time_limit(120s)
  tab = open_saved(sample_after(3))
  for _ in 0..5 {
    for label in ["New town", "Start"] { tab.click(label) }
  }

  expect tab.count(css(".toast")) == 1
  tab.click("Bring it back")
  expect saved_in(tab) == sample_after(3) and tab.count(css(".toast")) == 0
}

test "two years that are cleared in the same town are each offered back" {
  tab = open_still()
  for weeks in [1, 2] {
    for _ in 0..weeks { tab.click("Next week") }
    for label in ["New town", "Replay this town"] { tab.click(label) }
  }

  expect tab.count(css(".toast")) == 2

  // The newest toast comes first.
  (place, date) = each(("first", "Week 3 of 52"), ("last", "Week 2 of 52"))
  tab.click(css(".toast:{place}-of-type button", text: "Bring it back"))
  expect text_of(tab, ".date") == date
}

// What New town's dialog says of Past years.
fn promise_in(tab: BrowserTab) -> Text {
  tab.click("New town")
  said = text_of(tab, "dialog p")
  tab.click("Cancel")
  said
}

test "the dialog promises to keep just a year that has a move, whose row outlasts the offer" {
  set_time_limit(120s)
  promise = "Your year in Cinderham will be kept under Past years."
  tab = open_still()
  expect promise_in(tab) == ""
  for (label, said) in [("Next week", promise), ("Undo", ""), ("Redo", promise)] {
    tab.click(label)
    expect promise_in(tab) == said
  }

  start_town(tab, 7)
  expect tab.is_visible("Bring it back")

  // A notice stays while the pointer is on it.
  tab.hover(css("h1"))
  wait(35s)
  expect not tab.is_visible("Bring it back")
  expect rows_in(tab) == ["Cinderham, town no. 1 Week 2 of 52"]
}
