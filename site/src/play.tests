import json
import random
import test_tabs { BrowserTab, becomes_true, css, wait }
import ./playing { choose, drawn_on, open_saved, open_still, sample_after, text_of }
import ./rules/designs { Design }
import ./rules/kiln { Glaze }
import ./rules/samples { street_named }
import ./saves { year_key }
import ./rules/road { Repair }

with test_tabs

const otter_lane = street_named("Otter Lane")

test "undo takes back a week and then an order, even after a reload" {
  tab = open_still()
  for label in ["Otter Lane", "Quick fill", "Next week"] { tab.click(label) }
  tab.reload()
  expect text_of(tab, ".date") == "Week 2 of 52" and drawn_on(tab, otter_lane, ".tile") == 8
  tab.click("Undo")
  expect text_of(tab, ".date, .job") == "Week 1 of 52 | On Otter Lane | Ready for a job"
  tab.click("Undo")
  tab.reload()
  expect tab.is_visible("Cobalt, 90 left") and drawn_on(tab, otter_lane, ".pothole") == 2
  expect tab.is_disabled("Undo")
}

test "undoing an order picks its street, and another tab's move lets go of it" {
  (first, second) = (open_still(), open_still())
  for label in ["Otter Lane", "Quick fill", "Reed Lane", "Undo"] { first.click(label) }
  expect text_of(first, ".chosen h2") == "Otter Lane"
  expect becomes_true(5s, () => second.is_disabled("Undo"))
  second.click("Next week")
  expect becomes_true(5s, () => first.is_visible("Pick a street to mend"))
}

test "two tabs play the same year" {
  (first, second) = (open_still(), open_still())
  for label in ["Otter Lane", "Quick fill"] { first.click(label) }
  expect becomes_true(5s, () => drawn_on(second, otter_lane, ".tile") == 8)
  for label in ["Reed Lane", "Quick fill"] { second.click(label) }
  expect becomes_true(5s, () => text_of(first, ".job") == "On Otter Lane | On Reed Lane")
}

test "the news counts the week's new potholes, and goes if the week is undone" {
  tab = open_still()
  before = tab.count(css(".pothole"))
  tab.click("Next week")
  opened = tab.count(css(".pothole")) - before
  expect opened > 1 and text_of(tab, ".news") == "Last week: {opened} new potholes opened."
  tab.click("Undo")
  expect text_of(tab, ".news") == ""
}

test "last week's news outlasts an undone order, a reload and an undone week" {
  set_time_limit(120s)
  news = "Last week: 6 new potholes opened. Trucks are breaking up Sorrel Lane, Ember Lane."
  tab = open_still()
  for _ in 0..7 { tab.click("Next week") }
  expect text_of(tab, ".news") == news
  for label in ["Otter Lane", "Quick fill", "Undo"] { tab.click(label) }
  expect text_of(tab, ".news") == news
  tab.reload()
  expect text_of(tab, ".news") == news
  for label in ["Next week", "Undo"] { tab.click(label) }
  expect text_of(tab, ".news") == news
}

test "a year from another tab, or one that's brought back, has the news of its last week" {
  set_time_limit(120s)
  sample = sample_after(each(7, 52))
  weeks_end =
    sample.moves.find_last_where(move => move is :pass_week) else panic("a week has passed")
  first = open_saved(Journal { ..sample, moves: sample.moves[..weeks_end] })
  second = open_still()
  first.press("n")
  news = text_of(first, ".news")
  expect news.starts_with("Last week: ")

  // Orders that were given since then have mended potholes, which isn't news.
  first.store(:local, year_key, json.encode(sample))
  wait(1s)
  expect text_of(second, ".news") == news
  for label in ["New town", "Start", "Bring it back"] { second.click(label) }
  expect text_of(second, ".news") == news
}

test "a save that was edited by hand can't close the only way to a house" {
  tab = open_still()
  edited = json.fill(
    `{"seed": 1, "moves": ["pass_week", {"order": [?, {"mosaic": {"pattern": "waves", "ground": "teal", "accent": "plum"}}]}, "pass_week"]}`,
    otter_lane,
  )
  tab.store(:local, year_key, edited)
  tab.reload()
  expect text_of(tab, ".date") == "Week 2 of 52" and tab.count(css(".barrier")) == 0
  tab.click("Undo")
  expect text_of(tab, ".date") == "Week 1 of 52" and tab.is_disabled("Undo")
}

test "tabs that give orders at the same moment end up with the same year" {
  set_time_limit(120s)
  jobs = ["Otter Lane", "Reed Lane", "Rook Street"]
  tabs = jobs.map(_ => open_still())
  for index, tab in tabs { tab.click(jobs[index]) }
  for tab in tabs { tab.press("f") }
  expect becomes_true(5s, () => tabs.all(tab => figures_on(tab) == figures_on(tabs[0])))
  expect tabs[0].count(css(".cone")) > 0 and figures_on(open_still()) == figures_on(tabs[0])
  expect tabs.all(tab => tab.count(css(".unloaded")) == 0)
}

fn figures_on(tab: BrowserTab) -> Text {
  "{text_of(tab, ".date, .job, .stock")} | {tab.count(css(".pothole"))} potholes"
}

type Step = fill | mosaic | next_week | undo | redo | reload

test "after shuffled orders, weeks, undos, redos and reloads, the page and its save are right" {
  set_time_limit(120s)
  var rng = random.new(each(1, 2)), steps = List.filled(6, Step.all).flat_map(it => it)
  rng.shuffle(edit steps)
  tab = open_still()
  design = Design { pattern: :chevrons, ground: :cobalt, accent: :saffron }

  // The model keeps a whole copy of each earlier year, so that its undo replays nothing.
  var model = game.start(1), earlier = List<game.Game>(), moves = List<Move>()

  // Each finished week's news, as it read when that week ended.
  var news = List<Text>()

  // What the model was before each undo that can still be redone.
  var later = List<(game.Game, List<Move>, List<Text>)>()
  for step in steps {
    match step {
      :fill | :mosaic => {
        // Otter Lane is a dead end, and the other two can be closed.
        name = ["Otter Lane", "Reed Lane", "Clover Avenue"][rng.below(3)]
        street = street_named(name)
        repair: Repair = if step == :fill { :fill(:cobalt) } else { :mosaic(design) }
        choose(tab, name)
        tab.press(if step == :fill { "f" } else { "m" })
        if model.refusal(street, repair) is none {
          earlier.push(model)
          moves.push(:order(street, repair))
          model.order(street, repair)
          later.clear()
        }
      }
      :next_week => {
        tab.press("n")
        earlier.push(model)
        moves.push(:pass_week)
        model.pass_week()
        later.clear()
        news.push(text_of(tab, ".news"))
      }
      :undo => {
        tab.press("u")
        if not moves.is_empty() { later.push((model, moves, news)) }
        if earlier.pop() is some(previous) { model = previous }
        if moves.pop() == :pass_week { _ = news.pop() }
      }
      :redo => {
        tab.press("r")
        if later.pop() is some(next) {
          earlier.push(model)
          (model, moves, news) = next
        }
      }
      :reload => {
        tab.reload()
        later.clear()
      }
    }

    expect text_of(tab, ".date") == "Week {model.week() + 1} of 52"
    expect tab.texts(css(".stock")) == Glaze.all.map(glaze => "{model.kiln.stock(glaze)}")
    expect tab.count(css(".pothole")) == model.hole_count()
    expect tab.count(css(".barrier")) == 2 * model.roads.count(road => not road.is_open())
    expect tab.count(css(".news")) == min(model.week(), 1)
    expect text_of(tab, ".news") == (news.last() else "")
    expect tab.is_disabled("Undo") == moves.is_empty()
      and tab.is_disabled("Redo") == later.is_empty()
    stored = tab.stored(:local, year_key) else json.encode(Journal {})
    expect json.decode<Journal>(stored) == Journal { seed: 1, moves }
  }
}
