import ./designs { Design }
import ./road { Repair }
import ./samples { car, hamlet, high_avenue, ivy_lane, pear_lane, truck }
import ./town

test "closing the avenue would load both lanes, and closing an unused lane would change nothing" {
  year = Game(hamlet([car, car, truck]), [0; 4])
  surge = Surge { street: pear_lane, cars: 2, trucks: 1, wear: 336 }
  expect surges(year, high_avenue) == [surge, Surge { ..surge, street: ivy_lane }]
  expect surges(year, pear_lane).is_empty()
}

// Counts the vehicles of one kind whose routes go down the street.
fn driven_by(vehicle: town.Vehicle, trips: [traffic.Trip], street: Int) -> Int {
  trips.count(trip => trip.driver.vehicle == vehicle and trip.drives_down(street))
}

test "in a real town, every preview is what the closure then does in its first week" {
  set_time_limit(120s)
  year = game.start(town.Seed(each(1, 42)))
  mosaic = Repair.mosaic(Design { pattern: :checks, ground: :teal, accent: :ivory })
  var left_open = copy year, compared = 0
  left_open.pass_week()
  before = year.traffic().trips
  for closed in 0..year.roads.size {
    var mended = copy year, expected = List<Surge>()
    _ = mended.order(closed, mosaic) catch _ { continue }
    after = mended.traffic().trips
    mended.pass_week()
    for street, road in mended.roads {
      wear = road.traffic_wear - left_open.roads[street].traffic_wear
      cars = driven_by(:car, after, street) - driven_by(:car, before, street)
      trucks = driven_by(:truck, after, street) - driven_by(:truck, before, street)
      if wear > 0 { expected.push(Surge { street, cars, trucks, wear }) }
    }

    expect surges(year, closed) == expected.sorted_by(surge => -surge.wear)
    compared += expected.size
  }

  expect compared > 100
}
