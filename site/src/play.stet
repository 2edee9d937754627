// The year that's being played, and the ways in which the page can change it.
import widgets/toasts
import ./notices
import ./rules/game { Refusal }
import ./rules/journal { Journal, Move }
import ./rules/past { PastYear }
import ./rules/plan { PlanRefusal }
import ./rules/road { Repair }
import ./rules/score
import ./rules/session
import ./rules/survey
import ./rules/town { Seed }
import ./rules/weather { Weather }
import ./saves
import ./wording

var current = session.resume(saves.journal)
pub var selected: Size? = none

// The map moves to the selected street whenever this goes up, even if it's the same street again.
pub var requests_to_show = 0

pub live history = @current.record
pub live year = @current.year
pub live town = @year.town
pub live streets = @town.layout.streets
pub live traffic = @year.traffic()
pub live ranking = survey.worst_first(@year)
pub live season = weather.season_of(@year.week())
pub live can_undo = not @current.record.moves.is_empty()
pub live can_redo = not @current.undone.is_empty()

pub live is_partly_loaded = saves.has_more_than(@current.record)

// The sky clears when the year is over.
pub live sky = @year.forecast.get(@year.week()) else Weather.fair

// The benchmark plays a whole year, so it follows only the seed.
live seed = @town.seed
pub live benchmark = score.benchmark(game.start(@seed))
pub live tally = @benchmark.score(@year.weekly_seconds)

pub fn select(street: Size) {
  @selected = street
  @requests_to_show += 1
}

// This leaves the map where it is, under the player's finger.
pub fn select_on_map(street: Size) { @selected = street }

pub fn select_worst() {
  if survey.worst_street(@ranking) is some(street) {
    select(street)
  } else {
    notices.show_once("There isn't a pothole in town.", :success)
  }
}

pub fn order(street: Size, repair: Repair) { make(:order(street, repair)) }

pub fn pass_week() { make(:pass_week) }

pub fn make(move: Move) {
  if saves.catch_up() { return }
  @current.make(move) catch reason {
    warning = match reason {
      Refusal(why) => wording.refusal(why)
      PlanRefusal(why) => wording.plan_refusal(why)
    }

    notices.show_once(warning, :warning)
    return
  }

  finish_move()
}

pub fn undo() {
  if saves.catch_up() { return }
  move = @current.undo() else return
  if move.street() is some(street) { select(street) }
  finish_move()
}

pub fn redo() {
  if saves.catch_up() { return }
  move = @current.redo() else return
  if move.street() is some(street) { select(street) }
  finish_move()
}

fn finish_move() {
  if @year.is_over() { @selected = none }
  saves.save(@current.record)
}

// Plays on from a journal that has been saved already, by a change of year or by another tab.
pub fn resume(record: Journal) {
  @selected = none
  @current = session.resume(record)
}

pub fn start(chosen: Seed) {
  _ = saves.catch_up()
  change_year(Journal { seed: chosen })
}

// Opens a past year, unless another tab has taken it off the list.
pub fn open(record: Journal) {
  _ = saves.catch_up()
  if saves.past.has(record) { change_year(record) }
}

// Makes this the year being played, and puts the one that it replaces among the past years.
fn change_year(record: Journal) {
  replaced = PastYear {
    record: @current.record,
    town_name: @town.name,
    progress: if @year.is_over() {
      :finished(@tally.rank(), @tally.percent_saved())
    } else {
      :in_week(@year.week() + 1)
    },
  }

  var past = copy saves.past
  past.exchange(replaced, record)
  if not saves.save_change_of_year(record, past) { return }
  resume(record)

  // A damaged year keeps only the moves before the damage.
  if @current.record != record { saves.save(@current.record) }
  if saves.past.has(replaced.record) { offer_back(replaced.record, replaced.town_name) }
}

// One press too many can replace a year. The offer is a short cut to its row, and goes if that
// does.
action offer_back(record: Journal, town_name: Text) {
  restart if running for record

  notice = "Your year in {town_name} was moved to Past years."
  is_wanted = await race(
    () => await toasts.show_with_button(notice, "Bring it back", duration: 30s),
    () => {
      await until not saves.past.has(record)
      false
    },
  )
  if is_wanted { open(record) }
}
