// A year is saved as its town's number and the moves that were made. Loading plays them again, so
// even a journal that was edited by hand can't get round a rule.
import json { Json }
import ./game { Game }
import ./road { Repair }
import ./town { Seed }

pub type Move = order(street: Size, repair: Repair) | pass_week
pub Move is Json

pub data Journal { seed: Seed = 1, moves: List<Move> = [] }
pub Journal is Json

pub fn apply(edit year: Game, move: Move) {
  claim if fails { identical(year, old year) }
  claim succeeds == match move {
    :order(street, repair) => (old year).allows(street, repair)
    :pass_week => not (old year).is_over()
  }

  match move {
    :order(street, repair) => _ = year.order(street, repair)
    :pass_week => year.pass_week()
  }
}

// The year that these moves lead to, or none if one of them isn't allowed.
pub spec fn outcome(seed: Seed, moves: [Move]) -> Game? {
  last = moves.last() else return opening(seed)
  after(try outcome(seed, moves[..moves.size - 1]), last)
}

// These two are for the claims. They're ordinary functions, since a spec function can't panic.
fn opening(seed: Seed) -> Game? { game.start(seed) }

fn after(take year: Game, move: Move) -> Game? {
  if move is :order(street, _) and street >= year.roads.size { return none }
  apply(edit year, move) catch _ { return none }
  year
}

proof fn earlier_moves_are_allowed(seed: Seed, moves: [Move], count: Int) {
  require 0 <= count <= moves.size
  claim outcome(seed, moves) is none or outcome(seed, moves[..count]) is not none

  if count < moves.size {
    earlier_moves_are_allowed(seed, moves[..moves.size - 1], count)
  }
}

// If a move isn't allowed, this drops it and those after it.
pub fn Journal.replay(edit self) -> Game {
  claim @seed == old @seed and result.town.seed == @seed
  claim result.town.has_trips_between_buildings()
  claim @moves.size <= (old @moves).size and @moves == (old @moves)[..@moves.size]
  claim identical(outcome(@seed, @moves), some(result))
  claim outcome(@seed, old @moves) is none or @moves == old @moves
  claim result.week() == @moves.count(move => move is :pass_week)

  // It stops early only at a move that really isn't allowed.
  claim match (old @moves).get(@moves.size) {
    some(:order(street, repair)) => street >= result.roads.size or not result.allows(street, repair)
    some(:pass_week) => result.is_over()
    none => true
  }

  var year = game.start(@seed), allowed = 0
  for at, move in @moves {
    invariant allowed == at and identical(outcome(@seed, @moves[..at]), some(year))
    invariant year.week() == @moves[..at].count(it => it is :pass_week)

    proof earlier_moves_are_allowed(@seed, @moves, at + 1)
    if move is :order(street, _) and street >= year.roads.size { break }
    apply(edit year, move) catch _ { break }
    allowed += 1
  }

  @moves.truncate(allowed)
  year
}
