import test_tabs { css }
import ../playing { choose, drawn_on, open_saved, open_still, text_of }
import ../rules/designs { Design }
import ../rules/game
import ../rules/journal { Journal }
import ../rules/road { Repair }
import ../rules/samples { street_named, truck }

with test_tabs

const otter_lane = street_named("Otter Lane")
const clover_avenue = street_named("Clover Avenue")

test "a fill turns each pothole into four tiles from the kiln" {
  tab = open_still()
  tab.click("Otter Lane")
  tab.click("Coral, 90 left")
  expect text_of(tab, ".fill .price") == "8 coral"
  tab.click("Quick fill")
  expect drawn_on(tab, otter_lane, ".pothole") == 0
    and drawn_on(tab, otter_lane, ".glaze-coral") == 8
  expect text_of(tab, ".stock") == "90 | 90 | 90 | 82 | 90 | 90"
  expect text_of(tab, ".job") == "On Otter Lane | Ready for a job"
  expect not tab.is_visible("Quick fill")
  tab.click("Next week")
  expect text_of(tab, ".condition") == "Patched asphalt, no potholes"
  expect tab.is_disabled("Quick fill")
}

test "a mosaic lays the tiles that it charged for, and closes its street for three weeks" {
  tab = open_still()
  for label in ["Clover Avenue", "Checks", "Plum accent"] { tab.click(label) }

  // The avenue is 139 long, which leaves room for 15 columns of 5.
  expect text_of(tab, ".mosaic .price") == "38 cobalt | 37 plum"
  tab.click("Lay a mosaic")
  expect text_of(tab, ".stock") == "52 | 90 | 90 | 90 | 53 | 90"
  expect drawn_on(tab, clover_avenue, ".glaze-cobalt") == 38
  expect drawn_on(tab, clover_avenue, ".glaze-plum") == 37
  weeks = [
    ("On Clover Avenue", "Closed for 3 weeks"),
    ("On Clover Avenue", "Closed for 2 more weeks"),
    ("Ready for a job", "Closed for 1 more week, while it sets"),
  ]
  for (job, closure) in weeks {
    expect text_of(tab, ".condition") == closure
    expect text_of(tab, ".job") == "{job} | Ready for a job"
    expect drawn_on(tab, clover_avenue, ".barrier") == 2
      and text_of(tab, ".load") == "0 cars, 0 trucks"
    tab.click("Next week")
  }

  expect drawn_on(tab, clover_avenue, ".barrier") == 0
  expect text_of(tab, ".condition") == "Mosaic, no potholes"
}

test "each refusal says why" {
  tab = open_still()
  tab.click("Otter Lane")
  expect text_of(tab, ".refusal") == "Refused: closing it would cut off 2 buildings."
  expect tab.is_disabled("Lay a mosaic") and tab.count(css(".stranded")) == 2
  for label in ["Quick fill", "Goose Avenue", "Cobalt accent"] { tab.click(label) }
  expect text_of(tab, ".mosaic .refusal") == "Not enough cobalt tiles. Try another glaze."
  for label in ["Rook Street", "Quick fill", "Reed Lane"] { tab.click(label) }
  expect text_of(tab, ".fill .refusal") == "Both crews are busy this week."
}

test "the desk and the keys give the same reasons for not closing a street with one building" {
  refusal = "Refused: closing it would cut off 1 building."
  plan_refusal =
    "Planning is refused: closing it would cut off 1 building, even with every other street open."
  tab = open_still()
  choose(tab, "Heron Lane")
  expect tab.count(css(".stranded")) == 1
  expect text_of(tab, ".mosaic .refusal") == refusal
    and text_of(tab, ".unplannable") == plan_refusal
  for (key, warning) in [("m", refusal), ("p", plan_refusal)] {
    expect tab.count(css(".toast", showing: warning)) == 0
    tab.press(key)
    expect tab.count(css(`.toast[data-kind="warning"]`, showing: warning)) == 1
  }
}

test "the detour that's previewed is the one that drivers then take" {
  tab = open_still()
  tab.click("Goose Avenue")

  // The quarry's four trucks would have to share the two lanes that leave its corner.
  expect text_of(tab, ".detour")
    == "The dotted detour is hardest on Ember Lane, with 3 more trucks."
  expect tab.texts(css(".trucks")).first() == "+3 trucks" and tab.count(css(".surge")) > 0
  tab.click("Lay a mosaic")
  expect tab.count(css(".surge")) == 0
  tab.click("Ember Lane")
  expect text_of(tab, ".load").ends_with(", 3 trucks")
  tab.click("Tansy Lane")
  expect text_of(tab, ".load").ends_with(", 1 truck")
}

test "a detour is a danger just when it sends trucks down a lane" {
  tab = open_still()
  tab.click("Cooper Lane")
  expect text_of(tab, ".detour") == "The dotted detour is hardest on Rook Street, with 6 more cars."
  expect tab.count(css(".detour.danger, .trucks")) == 0
  tab.click("Damson Lane")
  expect text_of(tab, ".detour") == "Closing it would add no wear to other streets this week."

  // Seven streets would get more trucks, and four of those are lanes.
  tab.click("Clover Avenue")
  expect tab.count(css(".detour.danger")) == 1 and tab.count(css(".trucks")) == 4
}

test "a lane that would get trucks is a danger, even if a wider street is hit harder" {
  tab = open_saved(Journal { seed: 6 })
  tab.click("Dove Avenue")
  expect tab.count(css(".trucks")) > 0 and tab.count(css(".detour.danger")) == 1
}

test "the map and the desk both warn of just the closures that put more trucks on a lane" {
  set_time_limit(120s)
  year = game.start(6)
  streets = year.town.layout.streets
  before = year.traffic().loads
  mosaic = Repair.mosaic(Design { pattern: :checks, ground: :teal, accent: :ivory })
  tab = open_saved(Journal { seed: 6 })
  for closed, street in streets {
    var mended = copy year, lanes = List<Text>()
    _ = mended.order(closed, mosaic) catch _ { continue }
    for index, load in mended.traffic().loads {
      if streets[index].kind == :lane and load.trucks > before[index].trucks {
        lanes.push(streets[index].name)
      }
    }

    choose(tab, street.name)
    warning = text_of(tab, ".detour.danger")
    expect tab.count(css(".trucks")) == lanes.size
    expect if lanes.is_empty() { warning == "" } else { lanes.any(lane => warning.contains(lane)) }
  }
}

test "a detour is still previewed while tiles or crews are short" {
  tab = open_still()
  for label in ["Cobalt accent", "Goose Avenue"] { tab.click(label) }
  expect text_of(tab, ".mosaic .refusal") == "Not enough cobalt tiles. Try another glaze."
  expect tab.count(css(".detour")) == 1
  for label in ["Otter Lane", "Quick fill", "Reed Lane", "Quick fill", "Goose Avenue"] {
    tab.click(label)
  }

  expect text_of(tab, ".mosaic .refusal") == "Both crews are busy this week."
  expect tab.count(css(".detour")) == 1
}

test "a filled street's gauge counts by patched asphalt's strength" {
  tab = open_still()
  for label in ["Otter Lane", "Quick fill"] { tab.click(label) }

  // The week's wear is still 52, but 400 now opens a pothole.
  expect text_of(tab, ".condition, .wear")
    == "Being filled, and open to traffic | 35% of the way to a new pothole, +13% this week"
}
