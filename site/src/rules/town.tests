test "every house has one car, and there are eight trucks" {
  town = generate(Seed(each(1..=40)))
  for corner in 0..town.layout.corners.size {
    houses = town.houses.count(house => house.corner == corner)
    expect town.drivers.count(driver => driver.vehicle == :car and driver.from == corner) == houses
  }

  expect town.drivers.count(driver => driver.vehicle == :truck) == 8
  expect town.houses.size >= 35
  expect town.drivers.all(driver => driver.from != driver.to)
}

test "no building stands in a street or on another" {
  town = generate(Seed(each(each(1..=20), 2911, 4489, 6545)))
  lots = town.buildings()
  for index, lot in lots {
    expect lots[..index].all(other => other.at.distance_to(lot.at) >= 30.0)
    for street in 0..town.street_count() {
      (from, to) = town.layout.ends(street)
      expect lot.at.distance_to_line(from, to) >= 28.0
    }
  }
}
