// The year that's being played, and the moves that change it.
import ./notices
import ./rules/game { Refusal }
import ./rules/journal { Journal, Move }
import ./rules/plan { PlanRefusal }
import ./rules/session
import ./saves
import ./selection
import ./wording

var current = session.resume(saves.journal)

pub live journal = @current.journal
pub live year = @current.year
pub live town = @year.town
pub live streets = @town.layout.streets
pub live can_undo = not @journal.moves.is_empty()
pub live can_redo = not @current.undone.is_empty()
pub live is_partly_loaded = saves.has_more_than(@journal)

pub fn make(move: Move) {
  if saves.catch_up() { return }
  @current.make(move) catch reason {
    warning = match reason {
      Refusal(why) => wording.refusal(why)
      PlanRefusal(why) => wording.plan_refusal(why)
    }

    notices.show_once(warning, :warning)
    return
  }

  finish_move()
}

pub fn undo() {
  if saves.catch_up() { return }
  move = @current.undo() else return
  if move.street() is some(street) { selection.choose(street) }
  finish_move()
}

pub fn redo() {
  if saves.catch_up() { return }
  move = @current.redo() else return
  if move.street() is some(street) { selection.choose(street) }
  finish_move()
}

fn finish_move() {
  if @year.is_over() { selection.clear() }
  saves.save(@journal)
}

// Plays on from a journal that has been saved already, by a change of year or by another tab.
pub fn resume(journal: Journal) {
  selection.clear()
  @current = session.resume(journal)
}
