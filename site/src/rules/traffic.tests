import ./samples { car, hamlet, high_avenue, ivy_lane, pear_lane, truck }

fn with_avenue(avenue: Road, drivers: [Driver]) -> Traffic {
  route_drivers(hamlet([]).layout, [avenue, Road {}, Road {}, Road {}], drivers)
}

fn streets_of(trip: Trip) -> List<Size> { trip.route.steps.map(step => step.street) }

test "each kind of street has its own pace, queue and wear" {
  (kind, empty, queued, by_car, by_truck) =
    each((Kind.avenue, 40, 52, 3, 18), (Kind.street, 54, 69, 5, 90), (Kind.lane, 60, 80, 8, 320))
  street = Street { name: "Long", kind, length: 200, is_bridge: false }
  expect cost(street, Road {}, Load {}) == empty

  // These make a queue as long as 60 cars would, and one car fewer saves a whole second.
  expect cost(street, Road {}, Load { cars: 30, trucks: 10 }) == queued
  expect cost(street, Road {}, Load { cars: 29, trucks: 10 }) == queued - 1
  expect Load { cars: 1 }.wear(kind) == by_car and Load { trucks: 1 }.wear(kind) == by_truck
}

test "a driver puts up with one pothole, and goes round three" {
  expect with_avenue(Road { holes: 1 }, [car]).seconds() == 40
  expect with_avenue(Road { holes: 3 }, [car]).trips.map(streets_of) == [[pear_lane, ivy_lane]]
}

test "a fill delays drivers, and a mosaic sends them round" {
  expect with_avenue(Road { work: :filling(:ada) }, [car]).seconds() == 50
  closed = with_avenue(Road { work: :setting }, [truck, car])
  detour = Load { cars: 1, trucks: 1 }
  expect closed.loads == [Load {}, detour, detour, Load {}]
  expect closed.trips.map(trip => trip.route.cost) == [60, 62]
  expect detour.wear(:lane) == 328
}

test "a driver goes round the queue that earlier drivers have made" {
  // The avenue starts at 50 seconds, and passes the lanes' 60 once 55 cars are on it.
  trips = with_avenue(Road { work: :filling(:ada) }, List.filled(56, car)).trips
  expect trips[..50].all(trip => streets_of(trip) == [high_avenue])
  expect trips.any(trip => streets_of(trip) == [pear_lane, ivy_lane])
}

test "twins each make their trip, and a driver who's cut off makes none" {
  stuck = Driver { ..car, to: 3 }
  roads = [Road {}, Road {}, Road {}, Road { work: :setting }]
  week = route_drivers(hamlet([]).layout, roads, [car, stuck, truck, car])
  expect week.trips.map(trip => trip.driver) == [car, truck, car]
  expect week.loads == [Load { cars: 2, trucks: 1 }, Load {}, Load {}, Load {}]
}

// The Floyd-Warshall search, which shares no code with the one that drivers use.
fn least_cost(layout: Layout, costs: [Int], driver: Driver) -> Int {
  count = layout.corners.size
  var least = List.filled(count, List.filled(count, 1_000_000))
  for street, link in layout.network.links {
    least[link.from][link.to] = costs[street]
    least[link.to][link.from] = costs[street]
  }

  for via in 0..count {
    for from in 0..count {
      for to in 0..count {
        least[from][to] = min(least[from][to], least[from][via] + least[via][to])
      }
    }
  }

  least[driver.from][driver.to]
}

test "in a real town, each driver's route is the cheapest after the trips before it" {
  place = town.generate(town.Seed(each(1..=3)))
  var roads = List.filled_by(place.street_count(), street => Road { holes: street * 5 % 7 })
  roads[place.layout.streets.find_where(street => street.is_bridge) else panic("no bridge")].work =
    :setting
  trips = route_drivers(place.layout, roads, place.drivers).trips
  expect trips.map(trip => trip.driver) == place.drivers
  for index, trip in trips {
    costs = List.filled_by(roads.size, street => {
      ahead = trips[..index].filter(other => streets_of(other).has(street))
      trucks = ahead.count(other => other.driver.vehicle == :truck)
      load = Load { cars: ahead.size - trucks, trucks }
      if roads[street].is_open() {
        Int(cost(place.layout.streets[street], roads[street], load))
      } else {
        1_000_000
      }
    })

    expect trip.route.cost == least_cost(place.layout, costs, trip.driver)
  }
}
