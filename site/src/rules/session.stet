// The year that's being played, with the moves that led to it and those that were taken back.
import ./game { Game }
import ./journal { Journal, Move, apply, outcome }

pub type Session {
  pub readonly journal: Journal,
  pub readonly year: Game,
  // The move that was last taken back comes last.
  pub readonly undone: List<Move>,
}
  // However it was reached, the year is just the one that its moves give, news and all.
  claim identical(outcome(@journal.seed, @journal.moves), some(@year))
  claim every method { @journal.seed == old @journal.seed }

pub fn resume(take journal: Journal) -> Session {
  spec given = old journal
  claim result.undone.is_empty() and result.journal.seed == given.seed
  claim outcome(given.seed, given.moves) is none or result.journal == given

  year = journal.replay()
  Session { journal, year, undone: [] }
}

// An accepted move leaves nothing to redo, and a refused one changes nothing.
pub fn Session.make(edit self, move: Move) {
  claim if fails { identical(self, old self) }
  claim if succeeds {
    @journal.moves == old @journal.moves + [move] and @undone.is_empty()
  }

  apply(edit @year, move)
  @journal.moves.push(move)
  @undone.clear()
}

// Takes back the last move, and returns it.
pub fn Session.undo(edit self) -> Move? {
  claim result == (old @journal.moves).last()
  claim if result is some(move) {
    @journal.moves + [move] == old @journal.moves and @undone == old @undone + [move]
  } else {
    identical(self, old self)
  }

  move = try @journal.moves.pop()
  @year = @journal.replay()
  @undone.push(move)
  move
}

// Makes again the move that was last taken back, and returns it.
pub fn Session.redo(edit self) -> Move? {
  claim result == (old @undone).last()
  claim if result is some(move) {
    @journal.moves == old @journal.moves + [move] and @undone + [move] == old @undone
  } else {
    identical(self, old self)
  }

  move = try @undone.pop()
  apply(edit @year, move) catch _ { panic("this move was allowed here before") }
  @journal.moves.push(move)
  move
}

// This is here for its claim: Undo and then Redo gives back exactly what the player had.
pub fn undo_and_redo(edit session: Session) {
  claim identical(session, old session)

  if session.undo() is not none { _ = session.redo() }
}
