import test_tabs { css }
import ../playing { drawn_on, open_still }
import ../rules/game

with test_tabs

test "a street's damage, outline and detour are drawn where they belong" {
  plan = game.start(1).town.layout
  (goose_avenue, ember_lane) = (22, 23)
  (from, to) = plan.ends(goose_avenue)
  middle = "translate({((from.x + to.x) / 2.0).to_fixed(1)} {((from.y + to.y) / 2.0).to_fixed(1)})"
  tab = open_still()
  tab.click("Goose Avenue")
  for drawing in ["[data-street=\"{goose_avenue}\"]", "g:has(> .highlight)"] {
    expect tab.attribute(css(drawing), "transform")?.starts_with(middle) == true
  }

  for (street, count) in [(ember_lane, 1), (goose_avenue, 0)] {
    expect tab.count(css(".surge[d=\"{paving.center_line(plan, street, trim: 6.0)}\"]")) == count
  }
}

test "a street is cracked once it's 70% of the way to a pothole" {
  tab = open_still()
  for street, road in game.start(1).roads {
    expect (drawn_on(tab, street, ".cracks") == 1) == (road.strain >= 700)
  }
}
