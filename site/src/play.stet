// The year that's being played, and the ways in which the page can change it.
import storage
import widgets/toasts
import ./notices
import ./rules/game { Game }
import ./rules/journal { Journal, Move }
import ./rules/road { Repair }
import ./rules/score
import ./rules/survey
import ./rules/town { Seed }
import ./rules/weather { Weather }
import ./wording

// The journal is kept with the year that it leads to.
data Session { record: Journal, year: Game }

fn resume(take record: Journal) -> Session {
  reached = record.replay()
  Session { record, year: reached }
}

live saved = storage.slot("mosaic-road-crew", Journal {}, on.outside_change: follow_other_tab())

var session = resume(@saved.value)
pub var selected: Size? = none

// The map moves to the selected street whenever this goes up, even if it's the same street again.
pub var requests_to_show = 0

pub live year = @session.year
pub live town = @year.town
pub live streets = @town.layout.streets
pub live traffic = @year.traffic()
pub live ranking = survey.worst_first(@year)
pub live season = weather.season_of(@year.week())
pub live can_undo = not @session.record.moves.is_empty()

// The save is left as it is until the next move.
pub live is_partly_loaded = @saved.is_unreadable or @saved.value != @session.record

// The sky clears when the year is over.
pub live sky = @year.forecast.get(@year.week()) else Weather.fair

// The benchmark plays a whole year, so it follows only the seed.
live seed = @town.seed
pub live benchmark = score.benchmark(game.start(@seed))
pub live tally = @benchmark.score(@year.weekly_seconds)

pub fn select(street: Size) {
  @selected = street
  @requests_to_show += 1
}

// This leaves the map where it is, under the player's finger.
pub fn select_on_map(street: Size) { @selected = street }

pub fn select_worst() {
  if @ranking.first_where(entry => entry.potholes > 0) is some(worst) {
    select(worst.street)
  } else {
    notices.show_once("There isn't a pothole in town.", :success)
  }
}

pub fn order(street: Size, repair: Repair) { make(:order(street, repair)) }

pub fn pass_week() {
  make(:pass_week)
  if @year.is_over() { @selected = none }
}

fn make(move: Move) {
  journal.apply(edit @session.year, move) catch reason {
    notices.show_once(wording.refusal(reason), :warning)
    return
  }

  @session.record.moves.push(move)
  @saved.set(@session.record)
}

// Takes back the last order or week.
pub fn undo() {
  var record = copy @session.record
  move = record.moves.pop() else return
  if move is :order(street, _) { select(street) }
  @session = resume(record)
  @saved.set(@session.record)
}

pub fn start(chosen: Seed) { replace_year(Journal { seed: chosen }) }

// One press too many can get here, so a year that has any moves is offered back.
action replace_year(record: Journal) {
  overlap if running

  cleared = copy @session.record
  notice = "Your year in {@town.name} was cleared."
  @selected = none
  @session = resume(record)
  @saved.set(@session.record)
  if cleared.moves.is_empty() { return }
  if await toasts.show_with_button(notice, "Bring it back", duration: 30s) { replace_year(cleared) }
}

fn follow_other_tab() {
  @selected = none
  @session = resume(@saved.value)
}
