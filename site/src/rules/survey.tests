import ./designs { Design }
import ./samples { car, end_street, hamlet, high_avenue, ivy_lane, pear_lane, truck }

test "a busy street with one pothole ranks above unused ones with more" {
  ranking = worst_first(Game(hamlet([car, truck, truck]), [1000, 2000, 0, 5000]))
  expect ranking.map(entry => "{entry.name} {entry.jolts}")
    == ["High Avenue 3", "End Street 0", "Pear Lane 0", "Ivy Lane 0"]
}

test "each row has its street's own surface and traffic, and only a mosaic closes one" {
  var year = Game(hamlet([car, truck, truck]), [0, 1000, 2000, 0])
  year.order(high_avenue, :mosaic(Design { pattern: :waves, ground: :teal, accent: :ivory }))
  year.order(pear_lane, :fill(:plum))
  expect worst_first(year).map(it => (it.street, it.surface, it.potholes, it.cars, it.trucks)) == [
    (ivy_lane, "Asphalt", 2, 1, 2),
    (high_avenue, "Closed", 0, 0, 0),
    (pear_lane, "Patched asphalt", 0, 1, 2),
    (end_street, "Asphalt", 0, 0, 0),
  ]
}
