import ./samples { saved_year }
import ./score

test "a journal is cut short at a move that isn't allowed" {
  mistake = Move.order(Size(each(0, 999)), :fill(:plum))
  var journal = Journal { moves: [:order(0, :fill(:teal)), mistake, :pass_week] }
  year = journal.replay()
  expect journal.moves.size == 1 and year.week() == 0 and year.kiln.laid.size == 8
}

test "a year that was saved earlier plays out just as it did" {
  var journal = json.decode<Journal>(saved_year)
  year = journal.replay()
  expect journal.moves.size == 146 and year.is_over()
  expect year.town.name == "Tesselmouth" and year.town.houses.size == 91
  expect year.town.layout.streets.map(street => street.name[..1]).join("")
    == "FFGHLCEGOWPRKCRSPBTJIFBQCEPPDBMWHLFWDBATSCNWTOVLC"
  expect year.forecast[39..].map(sky => sky.name).join(" ")
    == "frost thaw downpour frost frost thaw frost frost frost frost thaw rain downpour"
  expect year.weekly_seconds.sum() == 1_127_457
  expect year.roads.sum(road => road.traffic_wear) == 159_888
  expect year.roads.sum(road => road.strain) == 61_858 and year.hole_count() == 101
  expect score.benchmark(game.start(42)).score(year.weekly_seconds)
    == score.Score { lost: 6054, lost_if_neglected: 19_154 }
}
