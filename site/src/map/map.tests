import test_tabs { BoundingBox, BrowserTab, css, wait }
import ../playing { drawn_on, idle_for, on_map, open_saved, open_still, sample_after, text_of }
import ../rules/game
import ../rules/journal { Journal, Move }
import ../rules/kiln { Glaze, count_of }
import ../rules/samples { car, street_named, truck }
import ./driving

with test_tabs

test "a street's damage, outline and detour are drawn where they belong" {
  layout = game.start(1).town.layout
  (goose_avenue, ember_lane) = (street_named("Goose Avenue"), street_named("Ember Lane"))
  (from, to) = layout.ends(goose_avenue)
  middle = "translate({((from.x + to.x) / 2.0).to_fixed(1)} {((from.y + to.y) / 2.0).to_fixed(1)})"
  tab = open_still()
  tab.click("Goose Avenue")
  for drawing in ["[data-street=\"{goose_avenue}\"]", "g:has(> .highlight)"] {
    expect tab.attribute(css(drawing), "transform")?.starts_with(middle) == true
  }

  for (street, count) in [(ember_lane, 1), (goose_avenue, 0)] {
    expect tab.count(css(".surge[d=\"{paving.center_line(layout, street, trim: 6.0)}\"]")) == count
  }
}

test "a street is cracked once it's 70% of the way to a pothole" {
  tab = open_still()
  for street, road in game.start(1).roads {
    expect (drawn_on(tab, street, ".cracks") == 1) == (road.strain >= 700)
  }
}

test "late in a year, the map is a patchwork of just the repairs that were made" {
  set_time_limit(120s)
  var journal = sample_after(45)
  year = journal.replay()
  tab = open_saved(journal)
  expect year.roads.any(road => road.surface() == :mosaic and road.strain >= 5600)
  expect year.roads.any(road => Set.of(road.patches).size > 1)
  for street, road in year.roads {
    expect drawn_on(tab, street, ".pothole") == road.holes
    expect drawn_on(tab, street, ".tile") == road.mosaic.size + 4 * road.patches.size
    is_cracked = 100 * road.strain / road.surface().strength >= 70
    expect (drawn_on(tab, street, ".cracks") == 1) == is_cracked
  }

  for glaze in Glaze.all {
    expect tab.count(css(".map .tile.glaze-{glaze.name}"))
      == year.roads.sum(road => count_of(road.mosaic, glaze) + 4 * count_of(road.patches, glaze))
  }
}

test "the buildings that a closure would cut off are the ones that are ringed" {
  tab = open_still()
  tab.click("Otter Lane")

  // Otter Lane is the only way to the first corner.
  houses = game.start(1).town.houses.filter(house => house.corner == 0)
  expect houses.size == 2
  for index, house in houses {
    ring = css(".stranded:nth-of-type({index + 1})")
    for (name, place) in [("cx", house.at.x), ("cy", house.at.y)] {
      drawn = tab.attribute(ring, name)?.to_float() else panic("a ring has a center")
      expect (drawn - place).abs() < 0.1
    }
  }
}

test "every car and truck that's on its way is drawn" {
  year = game.start(1)
  var moving = List<Text>()
  for nth, trip in year.traffic().trips {
    if driving.pose(year.town.layout, trip.route.steps, nth, 0.0) is not none {
      moving.push(trip.driver.vehicle.name)
    }
  }

  tab = open_still()
  for name in ["car", "truck"] {
    expect moving.has(name) and tab.count(css(".moving .{name}")) == moving.count(it => it == name)
  }
}

fn open_on_phone(journal: Journal, zooms: Int) -> BrowserTab {
  tab = open_saved(journal)
  tab.resize(390, 800)
  for _ in 0..zooms { tab.click("Zoom in") }
  wait(1s)
  tab
}

// Whether the street's middle is in both the map's frame and the window, and behind no button.
fn is_in_view(tab: BrowserTab, name: Str) -> Bool {
  frame = tab.bounding_box(css(".frame"))
  street = tab.bounding_box(on_map(name))
  (x, y) = (street.x + street.width / 2.0, street.y + street.height / 2.0)
  frame.x < x < frame.x + frame.width
    and max(frame.y, 0.0) < y < frame.y + frame.height
    and not tab.bounding_boxes(css(".frame button")).any(button => {
      button.overlaps(BoundingBox { x: x - 4.0, y: y - 4.0, width: 8.0, height: 8.0 })
    })
}

fn scale_of(tab: BrowserTab) -> Text {
  (tab.bounding_box(css(".map")).width / tab.bounding_box(css(".frame")).width).to_fixed(2)
}

test "a zoomed map moves to the worst street" {
  tab = open_on_phone(Journal { seed: 42 }, 2)
  expect not is_in_view(tab, "Goose Street") and scale_of(tab) == "4.00"
  tab.click("Worst street")
  wait(1s)
  expect text_of(tab, ".chosen h2") == "Goose Street"
  expect is_in_view(tab, "Goose Street") and scale_of(tab) == "4.00"
}

// Uses the arrow keys to take the map to the far side from the street.
fn look_away_from(tab: BrowserTab, name: Str) {
  map = tab.bounding_box(css(".map"))
  street = tab.bounding_box(on_map(name))
  tab.focus(css(".frame [tabindex]:has(.map)"))
  key = if street.x + street.width / 2.0 - map.x < map.width / 2.0 { "right" } else { "left" }
  for _ in 0..20 { tab.press(key) }
  wait(1s)
  expect not is_in_view(tab, name)
}

test "however a street is chosen off the map, the map shows it at the same zoom" {
  set_time_limit(120s)
  (zooms, scale) = each((1, "2.00"), (2, "4.00"))
  tab = open_on_phone(
    Journal { moves: idle_for(7).moves + [:order(street_named("Otter Lane"), :fill(:teal))] },
    zooms,
  )
  for (target, name) in [
    (css(".news button", text: "Ember Lane"), "Ember Lane"),
    (css(".detour button"), "Quince Street"),
    (css(".crew button"), "Otter Lane"),
    // This street is already the chosen one.
    ("Undo", "Otter Lane"),
    ("Worst street", "Hazel Bridge"),
  ] {
    look_away_from(tab, name)
    tab.click(target)
    wait(1s)
    expect text_of(tab, ".chosen h2") == name and is_in_view(tab, name) and scale_of(tab) == scale
  }
}

test "the map moves just when the chosen street's middle is out of view, even at the town's edges" {
  set_time_limit(120s)
  tab = open_on_phone(Journal {}, each(0, 1, 2))
  scale = scale_of(tab)
  for name in [
    "Otter Lane", "Rook Street", "Cooper Lane", "Birch Street", "Sorrel Lane", "Weaver Street",
    "Garnet Street", "Mallow Lane", "Willow Avenue",
  ] {
    (was_in_view, before) = (is_in_view(tab, name), tab.bounding_box(css(".map")))
    tab.click("Ledger")
    tab.click(css(".ledger button", text: name))
    wait(1s)
    expect is_in_view(tab, name) and scale_of(tab) == scale
    (map, frame) = (tab.bounding_box(css(".map")), tab.bounding_box(css(".frame")))
    expect (map == before) == was_in_view

    // No gap opens beyond the map's edge.
    expect map.x < frame.x + 1.0 and map.x + map.width > frame.x + frame.width - 1.0
    expect map.y < frame.y + 1.0 and map.y + map.height > frame.y + frame.height - 1.0
  }
}

test "choosing a street on the map doesn't move the map" {
  tab = open_on_phone(Journal { seed: 42 }, 2)
  tab.fire_event("Goose Street", "click")
  wait(1s)
  expect text_of(tab, ".chosen h2") == "Goose Street" and not is_in_view(tab, "Goose Street")
}

test "on a phone held sideways, the page scrolls to the worst street" {
  tab = open_still()
  tab.resize(844, 390)
  tab.click("Show me the worst street")
  wait(1s)
  street = tab.bounding_box(on_map("Otter Lane"))
  expect text_of(tab, ".chosen h2") == "Otter Lane" and is_in_view(tab, "Otter Lane")
  expect street.y + street.height / 2.0 < tab.bounding_box(css(".controls")).y
}
