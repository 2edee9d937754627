import test_tabs { css }
import ../playing { open_saved, text_of }
import ../rules/journal { Journal, Move }

with test_tabs

test "pressing a lane's name in the news chooses it" {
  tab = open_saved(Journal { moves: List.filled(7, Move.pass_week) })
  tab.click(css(".news button", text: "Ember Lane"))
  expect text_of(tab, ".chosen h2") == "Ember Lane"
}
