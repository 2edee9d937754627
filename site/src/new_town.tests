import test_tabs { wait }
import ./playing { open_still, text_of }

with test_tabs

test "a new town needs a real number, and starts from nothing" {
  tab = open_still()
  for label in ["Otter Lane", "Quick fill", "Next week", "New town"] { tab.click(label) }
  for mistake in ["", "0", "10000", "seven"] {
    tab.type("Town number", mistake)
    tab.press("enter")
    expect text_of(tab, ".town-name") == "Cinderham, town no. 1"
  }

  tab.type("Town number", "7")
  tab.click("Start")
  expect text_of(tab, ".town-name, .date") == "{town.generate(7).name}, town no. 7 | Week 1 of 52"
  expect text_of(tab, ".stock") == "90 | 90 | 90 | 90 | 90 | 90"
  expect tab.is_visible("Pick a street to mend")
}

test "canceling keeps the year, and replaying keeps only the town" {
  tab = open_still()
  for label in ["Next week", "New town", "Cancel"] { tab.click(label) }
  expect text_of(tab, ".date") == "Week 2 of 52"
  for label in ["New town", "Replay this town"] { tab.click(label) }
  expect text_of(tab, ".town-name, .date") == "Cinderham, town no. 1 | Week 1 of 52"
}

test "a new town is saved before its first move, and is the one that's replayed" {
  tab = open_still()
  for label in ["Next week", "New town"] { tab.click(label) }
  tab.type("Town number", "42")
  tab.click("Start")
  tab.reload()
  expect text_of(tab, ".town-name, .date") == "Tesselmouth, town no. 42 | Week 1 of 52"
  for label in ["Next week", "New town", "Replay this town"] { tab.click(label) }
  expect text_of(tab, ".town-name, .date") == "Tesselmouth, town no. 42 | Week 1 of 52"
}

test "a year that's cleared by one Enter too many can be brought back" {
  tab = open_still()
  for label in ["Otter Lane", "Quick fill", "Next week"] { tab.click(label) }
  tab.press_in("New town", "enter")
  tab.press("enter")
  expect text_of(tab, ".date") == "Week 1 of 52"
  expect tab.is_visible("Your year in Cinderham was cleared.")
  wait(25s)
  tab.click("Bring it back")
  tab.reload()
  expect text_of(tab, ".town-name, .date") == "Cinderham, town no. 1 | Week 2 of 52"
  expect tab.is_visible("Cobalt, 82 left")
}
