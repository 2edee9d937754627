import ./journal { Move }
import ./town { Seed }

fn played(seed: Int, weeks: Size = 1) -> PastYear {
  journal = Journal { seed: Seed(seed), moves: List.filled(weeks, Move.pass_week) }
  PastYear { journal, town_name: "Hamlet", progress: :in_week(weeks + 1) }
}

fn seeds(past: Past) -> List<Int> { past.years.map(year => Int(year.journal.seed)) }

test "a thirteenth year pushes out the oldest, but opening one pushes out none" {
  var past = Past()
  for seed in 1..=13 { past.exchange(played(seed), Journal {}) }
  expect seeds(past) == [13, 12, 11, 10, 9, 8, 7, 6, 5, 4, 3, 2]
  past.exchange(played(14), played(7).journal)
  expect seeds(past) == [14, 13, 12, 11, 10, 9, 8, 6, 5, 4, 3, 2]

  // Nor does a year that's listed already, which just moves to the top.
  past.exchange(played(5), Journal {})
  expect seeds(past) == [5, 14, 13, 12, 11, 10, 9, 8, 6, 4, 3, 2]
}

test "years differ by their town or their moves, and one with no move isn't listed" {
  var past = Past()
  for year in [played(1), played(2), played(1, weeks: 2), played(3, weeks: 0), played(1)] {
    past.exchange(year, Journal {})
  }

  expect past.years == [played(1), played(1, weeks: 2), played(2)]
}

test "opening the twin of the year being played takes it off the list" {
  var past = Past()
  past.exchange(played(1), Journal {})
  past.exchange(played(1), played(1).journal)
  expect past.years.is_empty()
}

test "a saved list that breaks a rule can't be read" {
  years = each(
    [played(1), played(1)].list(),
    [played(1, weeks: 0)].list(),
    List.filled_by(13, index => played(index + 1)),
  )
  expect json.try_decode<Past>("\{\"years\": {json.encode(years)}}") is none
  expect json.try_decode<Past>("\{\"years\": {json.encode([played(1)].list())}}") is not none
}
