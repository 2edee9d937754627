// The year that's being played, with the moves that led to it and those that were taken back.
import ./game { Game }
import ./journal { Journal, Move }

pub type Session {
  pub readonly record: Journal,
  pub readonly year: Game,
  // The move that was last taken back comes last.
  pub readonly undone: List<Move>,
}
  // However it was reached, the year is just the one that its moves give, news and all.
  claim identical(journal.outcome(@record.seed, @record.moves), some(@year))
  claim every method { @record.seed == old @record.seed }

pub fn resume(take record: Journal) -> Session {
  spec given = old record
  claim result.undone.is_empty() and result.record.seed == given.seed
  claim journal.outcome(given.seed, given.moves) is none or result.record == given

  year = record.replay()
  Session { record, year, undone: [] }
}

// An accepted move leaves nothing to redo, and a refused one changes nothing.
pub fn Session.make(edit self, move: Move) {
  claim if fails { identical(self, old self) }
  claim if succeeds {
    @record.moves == old @record.moves + [move] and @undone.is_empty()
  }

  journal.apply(edit @year, move)
  @record.moves.push(move)
  @undone.clear()
}

// Takes back the last move, and returns it.
pub fn Session.undo(edit self) -> Move? {
  claim result == (old @record.moves).last()
  claim if result is some(move) {
    @record.moves + [move] == old @record.moves and @undone == old @undone + [move]
  } else {
    identical(self, old self)
  }

  move = try @record.moves.pop()
  @year = @record.replay()
  @undone.push(move)
  move
}

// Makes again the move that was last taken back, and returns it.
pub fn Session.redo(edit self) -> Move? {
  claim result == (old @undone).last()
  claim if result is some(move) {
    @record.moves == old @record.moves + [move] and @undone + [move] == old @undone
  } else {
    identical(self, old self)
  }

  move = try @undone.pop()
  journal.apply(edit @year, move) catch _ { panic("this move was allowed here before") }
  @record.moves.push(move)
  move
}

// This is here for its claim: Undo and then Redo gives back exactly what the player had.
pub fn undo_and_redo(edit session: Session) {
  claim identical(session, old session)

  if session.undo() is not none { _ = session.redo() }
}
