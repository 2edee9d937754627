import json
import ./samples { saved_year }

test "a whole year can be undone to its start, and redone to its end" {
  set_time_limit(120s)
  whole = resume(json.decode<Journal>(saved_year))
  var session = copy whole, years = List<Game>()
  for _ in 0..146 {
    years.push(session.year)
    expect session.undo() is not none
  }

  expect session.undo() is none and session.year == game.start(42)
  for year in reverse years { expect session.redo() is not none and session.year == year }
  expect session.redo() is none and session == whole
}
