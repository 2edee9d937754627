// A year is saved as its town's number and the moves that were made. Loading plays them again, so
// even a journal that was edited by hand can't get round a rule.
import json { Json }
import ./game { Game }
import ./road { Repair }
import ./town { Seed }

pub type Move = order(street: Size, repair: Repair) | pass_week
pub Move is Json

pub data Journal { seed: Seed = 1, moves: List<Move> = [] }
pub Journal is Json

pub fn apply(edit year: Game, move: Move) {
  claim if fails { identical(year, old year) }
  claim succeeds == match move {
    :order(street, repair) => (old year).allows(street, repair)
    :pass_week => not (old year).is_over()
  }

  match move {
    :order(street, repair) => _ = year.order(street, repair)
    :pass_week => year.pass_week()
  }
}

// If a move isn't allowed, this drops it and those after it.
pub fn Journal.replay(edit self) -> Game {
  claim @seed == old @seed and result.town.seed == @seed
  claim result.town.has_trips_between_buildings()
  claim @moves.size <= (old @moves).size and @moves == (old @moves)[..@moves.size]
  claim result.week() == @moves.count(move => move is :pass_week)

  // It stops early only at a move that really isn't allowed.
  claim match (old @moves).get(@moves.size) {
    some(:order(street, repair)) => street >= result.roads.size or not result.allows(street, repair)
    some(:pass_week) => result.is_over()
    none => true
  }

  var year = game.start(@seed), allowed = 0
  for move in @moves {
    if move is :order(street, _) and street >= year.roads.size { break }
    apply(edit year, move) catch _ { break }
    allowed += 1
  }

  @moves.truncate(allowed)
  year
}
