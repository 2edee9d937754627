import test_tabs { css }
import ../playing { choose, idle_for, on_map, open_saved, sample_after, saved_in, text_of }
import ../rules/game
import ../rules/journal { Journal, Move }
import ../rules/road { Surface }

with test_tabs

test "pressing a lane's name in the news chooses it" {
  tab = open_saved(idle_for(7))
  tab.click(css(".news button", text: "Ember Lane"))
  expect text_of(tab, ".chosen h2") == "Ember Lane"
}

test "whichever street the desk names, pressing the name chooses it, by mouse or keyboard" {
  set_time_limit(120s)
  (journal, chosen, part, count) = each(
    (idle_for(7), "Otter Lane", ".news", 2),
    // Two mosaics have set, and both crews have new jobs.
    (sample_after(7), "Goose Street", ".news", 2),
    (sample_after(7), "Goose Street", ".crews", 2),
    // The detour is hardest on one street, and puts trucks on another.
    (Journal { seed: 6 }, "Dove Avenue", ".detour", 2),
  )
  tab = open_saved(journal)
  choose(tab, chosen)
  streets = game.start(journal.seed).town.layout.streets
  named = streets.map(street => street.name).filter(name => text_of(tab, part).contains(name))
  expect named.size == count and tab.texts(css("{part} button")).sorted() == named.sorted()
  for name in named {
    for key in ["mouse", "enter", "space"] {
      target = css("{part} button", text: name)
      if key == "mouse" { tab.click(target) } else { tab.press_in(target, key) }
      expect text_of(tab, ".chosen h2") == name
      choose(tab, chosen)
    }
  }
}

test "each kind of news has its sentence" {
  set_time_limit(120s)
  (weeks, news) = each(
    (1, "1 new pothole opened."),
    (
      7,
      "5 new potholes opened. The mosaic on Reed Bridge has set. The mosaic on Alder Lane has set.",
    ),
    (9, "No new potholes."),
    (13, "6 new potholes opened. Fresh tiles are out of the kiln."),
  )
  expect text_of(open_saved(sample_after(weeks)), ".news") == "Last week: {news}"
}

test "once the year is over, a street can be chosen on the map" {
  set_time_limit(120s)
  tab = open_saved(idle_for(52))
  tab.click("Otter Lane")
  expect text_of(tab, ".chosen h2, .condition") == "Otter Lane | Asphalt, 5 potholes"
  expect tab.count(css(".offer")) == 0 and text_of(tab, ".award h2") == "Pothole Spectator"
}

test "each kind of street in a finished year can be looked at, but not mended" {
  set_time_limit(120s)
  var journal = sample_after(52)
  year = journal.replay()
  uses_ledger = each(false, true)
  tab = open_saved(journal)
  report = text_of(tab, ".award h2, dd")
  for surface in Surface.all {
    street = year.roads.find_where(road => road.surface() == surface and road.holes > 1)
      else year.roads.find_where(road => road.surface() == surface)
      else panic("the sample has every surface")
    name = year.town.layout.streets[street].name
    if uses_ledger {
      tab.click("Ledger")
      tab.click(css(".ledger button", text: name))
    } else {
      tab.click(on_map(name))
    }

    for key in ["f", "m"] { tab.press(key) }
    holes = year.roads[street].holes
    damage = if holes == 0 { "no potholes" } else { holes.with_noun("pothole", "potholes") }
    expect text_of(tab, ".chosen") == "{name} {surface.label}, {damage}"
    expect tab.count(css(".highlight")) == 1 and tab.count(css(".offer, .surge, .stranded")) == 0
    expect text_of(tab, ".award h2, dd") == report and saved_in(tab) == journal
  }
}

test "whichever street is chosen, its desk fits the smallest phone" {
  set_time_limit(120s)

  // In the second, both crews are on streets that have long names.
  journal = each(Journal { seed: 42 }, sample_after(51))
  tab = open_saved(journal)
  tab.resize(320, 700)
  for street in game.start(42).town.layout.streets {
    choose(tab, street.name)
    expect not tab.overflows_horizontally(css("html, .desk, .desk .panel"))
  }
}
