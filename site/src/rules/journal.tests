test "a journal is cut short at a move that isn't allowed" {
  mistake = Move.order(Size(each(0, 999)), :fill(:plum))
  var journal = Journal { moves: [:order(0, :fill(:teal)), mistake, :pass_week] }
  year = journal.replay()
  expect journal.moves.size == 1 and year.week() == 0 and year.kiln.laid.size == 8
}
