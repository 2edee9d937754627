// A year is saved as its town's number and the moves that were made. Loading plays them again, so
// even a journal that was edited by hand can't get round a rule.
import json { Json }
import ./game { Game }
import ./road { Repair }
import ./town { Seed }

pub type Move = order(street: Size, repair: Repair) | pass_week
pub Move is Json

pub data Journal { seed: Seed = 1, moves: List<Move> = [] }
pub Journal is Json

pub fn apply(edit year: Game, move: Move) {
  match move {
    :order(street, repair) => _ = year.order(street, repair)
    :pass_week => year.pass_week()
  }
}

// If a move isn't allowed, this drops it and those after it.
pub fn Journal.replay(edit self) -> Game {
  var year = game.start(@seed), allowed = 0
  for move in @moves {
    if move is :order(street, _) and street >= year.roads.size { break }
    apply(edit year, move) catch _ { break }
    allowed += 1
  }

  @moves.truncate(allowed)
  year
}
