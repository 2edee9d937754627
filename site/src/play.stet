// The year that's being played, and the ways in which the page can change it.
import json
import storage
import widgets/toasts
import ./backup
import ./notices
import ./rules/game { Refusal }
import ./rules/journal { Journal, Move }
import ./rules/past { Past, PastYear }
import ./rules/plan { PlanRefusal }
import ./rules/road { Repair }
import ./rules/score
import ./rules/session
import ./rules/survey
import ./rules/town { Seed }
import ./rules/weather { Weather }
import ./saves { past_key, year_key }
import ./wording

live saved = storage.slot(year_key, Journal {}, on.outside_change: follow_other_tab())

// This has a slot of its own, so that damage to it can't harm the year being played.
live shelf = storage.slot(past_key, Past())
pub live past_years = @shelf.value.years
pub live is_past_unreadable = @shelf.is_unreadable

var current = session.resume(@saved.value)
var times_followed = 0
pub var selected: Size? = none

// The map moves to the selected street whenever this goes up, even if it's the same street again.
pub var requests_to_show = 0

pub live history = @current.record
pub live year = @current.year
pub live town = @year.town
pub live streets = @town.layout.streets
pub live traffic = @year.traffic()
pub live ranking = survey.worst_first(@year)
pub live season = weather.season_of(@year.week())
pub live can_undo = not @current.record.moves.is_empty()
pub live can_redo = not @current.undone.is_empty()

// The save is left as it is until the next move.
pub live is_partly_loaded =
  not @shelf.has_failed and (@saved.is_unreadable or @saved.value != @current.record)

// The sky clears when the year is over.
pub live sky = @year.forecast.get(@year.week()) else Weather.fair

// The benchmark plays a whole year, so it follows only the seed.
live seed = @town.seed
pub live benchmark = score.benchmark(game.start(@seed))
pub live tally = @benchmark.score(@year.weekly_seconds)

pub fn select(street: Size) {
  @selected = street
  @requests_to_show += 1
}

// This leaves the map where it is, under the player's finger.
pub fn select_on_map(street: Size) { @selected = street }

pub fn select_worst() {
  if survey.worst_street(@ranking) is some(street) {
    select(street)
  } else {
    notices.show_once("There isn't a pothole in town.", :success)
  }
}

pub fn order(street: Size, repair: Repair) { make(:order(street, repair)) }

pub fn pass_week() { make(:pass_week) }

// A tab that was asleep may have missed another's save. This catches up, and returns true if it
// had to. A press that was meant for the year as it was is then dropped.
fn catch_up() -> Bool {
  before = @times_followed
  @shelf.read_again()
  @saved.read_again()
  @times_followed != before
}

pub fn make(move: Move) {
  if catch_up() { return }
  @current.make(move) catch reason {
    warning = match reason {
      Refusal(why) => wording.refusal(why)
      PlanRefusal(why) => wording.plan_refusal(why)
    }

    notices.show_once(warning, :warning)
    return
  }

  finish_move()
}

pub fn undo() {
  if catch_up() { return }
  move = @current.undo() else return
  if move.street() is some(street) { select(street) }
  finish_move()
}

pub fn redo() {
  if catch_up() { return }
  move = @current.redo() else return
  if move.street() is some(street) { select(street) }
  finish_move()
}

fn finish_move() {
  if @year.is_over() { @selected = none }
  save()
}

// If there was no room for the list when the year was changed, it's saved first.
fn save() {
  if @shelf.has_failed {
    @shelf.change(_ => {})
  }

  if @shelf.has_failed { return }
  @saved.set(@current.record)
  if not @saved.has_failed { backup.keep() }
}

pub fn start(chosen: Seed) {
  _ = catch_up()
  change_year(Journal { seed: chosen })
}

// Opens a past year, unless another tab has taken it off the list.
pub fn open(record: Journal) {
  _ = catch_up()
  if @shelf.value.has(record) { change_year(record) }
}

// Makes this the year being played, and puts the one that it replaces among the past years.
fn change_year(record: Journal) {
  replaced = PastYear {
    record: @current.record,
    town_name: @town.name,
    progress: if @year.is_over() {
      :finished(@tally.rank(), @tally.percent_saved())
    } else {
      :in_week(@year.week() + 1)
    },
  }

  var past = copy @shelf.value
  past.exchange(replaced, record)

  // If nothing is saved, there's no save to lose, and the browser may allow none.
  if not store_together(record, past) and not saves.stored().is_empty() {
    notices.show_once(
      "There's no room in this browser's storage to keep both years, so nothing was changed.",
      :warning,
    )
    return
  }

  if past != @shelf.value { @shelf.set(past) }
  @selected = none
  @current = session.resume(record)
  save()
  if @shelf.value.has(replaced.record) { offer_back(replaced.record, replaced.town_name) }
}

// The slots save one at a time, so both texts are stored ahead of them. As a slot would, this sets
// aside one that can't be read before it's replaced.
fn store_together(record: Journal, past: Past) -> Bool {
  var texts = Map<Text, Text>()
  texts[year_key] = json.encode(record)
  if not past.years.is_empty() or not @shelf.is_unreadable { texts[past_key] = json.encode(past) }
  for key, text in saves.stored() {
    is_unreadable = if key == year_key { @saved.is_unreadable } else { @shelf.is_unreadable }
    if is_unreadable and texts.has(key) { texts["{key}.unread"] = text }
  }

  saves.store_all(texts)
}

// One press too many can replace a year. The offer is a short cut to its row, and goes if that
// does.
action offer_back(record: Journal, town_name: Text) {
  restart if running for record

  notice = "Your year in {town_name} was moved to Past years."
  is_wanted = await race(
    () => await toasts.show_with_button(notice, "Bring it back", duration: 30s),
    () => {
      await until not @shelf.value.has(record)
      false
    },
  )
  if is_wanted { open(record) }
}

fn follow_other_tab() {
  @times_followed += 1
  @selected = none
  @current = session.resume(@saved.value)
}
