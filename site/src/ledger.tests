import test_tabs { css }
import ./playing { open_saved, open_still, text_of }
import ./rules/game
import ./rules/journal { Journal, Move, apply }
import ./rules/kiln { Glaze }

with test_tabs

test "the ledger starts with the street that jolts the most drivers, and can choose it" {
  tab = open_still()
  tab.click("Ledger")
  expect tab.texts(css(".ledger tbody td")).join(" ").contains("Otter Lane Asphalt 2 5 0 10")
  worst = tab.texts(css(".ledger tbody button"))[0]
  tab.click(css(".ledger button", text: "Reed Lane"))
  expect text_of(tab, ".chosen h2") == "Reed Lane" and tab.count(css(".ledger")) == 0
  tab.click("Worst street")
  expect text_of(tab, ".chosen h2") == worst and worst == "Otter Lane"
  for label in ["Quick fill", "Worst street"] { tab.click(label) }
  expect text_of(tab, ".chosen h2") != worst and not tab.is_disabled("Quick fill")
}

test "each figure is under its own heading" {
  tab = open_still()
  tab.click("Ledger")
  expect text_of(tab, ".ledger thead th") == "Street | Surface | Potholes | Cars | Trucks | Jolts"
  expect tab.texts(css(".ledger tbody td")).join(" ").contains("Clover Avenue Asphalt 0 11 3 0")
}

test "once every pothole is filled, there's no worst street" {
  // Two crews can catch up with the potholes in few towns, and this is one.
  var journal = Journal { seed: 4705 }, year = game.start(4705)
  while year.roads.find_where(road => road.holes > 0) is some(street) {
    move: Move = if year.free_crew() is none {
      :pass_week
    } else {
      :order(street, :fill(Glaze.all[street % 6]))
    }

    apply(edit year, move)
    journal.moves.push(move)
  }

  tab = open_saved(journal)
  for _ in 0..2 { tab.click("Worst street") }
  expect tab.count(css(".toast")) == 1
  expect tab.is_visible("There isn't a pothole in town.") and tab.count(css(".highlight")) == 0
}
