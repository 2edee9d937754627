import ../rules/game

test "a vehicle stays on the streets of its own route" {
  year = game.start(1)
  layout = year.town.layout
  var seen = 0
  for nth, trip in year.traffic().trips {
    for tick in 0..60 {
      found = pose(layout, trip.route.steps, nth, F64(tick) * 0.4) else continue
      (from, to) = layout.ends(found.street)
      expect trip.drives_down(found.street) and found.at.distance_to_line(from, to) < 16.0
      seen += 1
    }
  }

  expect seen > 1000
}
