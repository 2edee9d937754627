// A week's traffic. Drivers set out one after another, and each sees the queues that those before
// have made.
import ./layout { Kind, Layout, Street }
import ./road { Road }
import ./routes { Network, Route, Step }
import ./town { Driver, Vehicle }

// A route's cost is in seconds, and a pothole counts for the time that a driver would give to miss
// it.
pub const pothole_seconds = 20
pub const roadwork_seconds = 30

// How much one vehicle wears a street by driving down it.
pub table damage(vehicle: Vehicle, kind: Kind) -> Size {
  :car   | :avenue => 3
  :car   | :street => 5
  :car   | :lane   => 8
  :truck | :avenue => 18
  :truck | :street => 90
  :truck | :lane   => 320
}

claim damage(:truck, :lane) == 40 * damage(:car, :lane) and damage(:car, :lane) > 0

// A truck always does more harm than a car, and either does more on a narrower kind of street.
claim every kind: Kind { damage(:truck, kind) >= 6 * damage(:car, kind) }

claim every vehicle: Vehicle {
  0 < damage(vehicle, :avenue) < damage(vehicle, :street) < damage(vehicle, :lane)
}

pub data Trip { driver: Driver, route: Route }

pub fn Trip.drives_down(self, street: Int) -> Bool {
  claim result == any index in 0..@route.steps.size { @route.steps[index].street == street }

  @route.steps.any(step => step.street == street)
}

pub data Load { cars: Size = 0, trucks: Size = 0 }

pub fn Load.wear(self, kind: Kind) -> Size {
  @cars * damage(:car, kind) + @trucks * damage(:truck, kind)
}

// The vehicles, of these trips, whose routes go down the street.
pub spec fn load_from(trips: [Trip], street: Int) -> Load {
  Load {
    cars: trips.count(trip => trip.driver.vehicle == :car and trip.drives_down(street)),
    trucks: trips.count(trip => trip.driver.vehicle == :truck and trip.drives_down(street)),
  }
}

// What these trips do to a street, added up one vehicle at a time.
pub spec fn wear_from(trips: [Trip], street: Int, kind: Kind) -> Int {
  trips.sum(trip => if trip.drives_down(street) {
    Int(damage(trip.driver.vehicle, kind))
  } else {
    0
  })
}

pub proof fn wear_adds_up(trips: [Trip], street: Int, kind: Kind) {
  spec load = load_from(trips, street)
  claim wear_from(trips, street, kind)
    == load.cars * damage(:car, kind) + load.trucks * damage(:truck, kind)

  if not trips.is_empty() { wear_adds_up(trips[..trips.size - 1], street, kind) }
}

pub type Traffic { pub readonly trips: List<Trip>, pub readonly loads: List<Load> }
  claim every street in 0..@loads.size { @loads[street] == load_from(@trips, street) }

pub fn cost(street: Street, road: Road, load: Load) -> Size {
  driving = street.length * street.kind.pace / 100
  queueing = (load.cars + 3 * load.trucks) / street.kind.width
  roadwork = if road.work is none { 0 } else { roadwork_seconds }
  driving + queueing + roadwork + road.holes * pothole_seconds
}

// Each pothole adds 20 seconds and roadwork adds 30, and nothing else about a road counts.
pub proof fn roughness_costs_time(street: Street, road: Road, load: Load) {
  claim if cost(street, road, load) returns rough and cost(street, Road {}, load) returns smooth {
    rough == smooth + 20 * road.holes + (if road.work is none { 0 } else { 30 })
  }
}

// More traffic never makes a street quicker, and another vehicle for each tile of its width always
// makes it slower.
pub proof fn queues_cost_time(street: Street, road: Road, few: Load, many: Load) {
  require few.cars <= many.cars and few.trucks <= many.trucks

  spec added = many.cars - few.cars + many.trucks - few.trucks
  claim if cost(street, road, few) returns quiet and cost(street, road, many) returns busy {
    if added >= street.kind.width { quiet < busy } else { quiet <= busy }
  }
}

pub fn open_streets(roads: [Road]) -> List<Bool> {
  claim result.size == roads.size
  claim every street in 0..roads.size { result[street] == (roads[street].weeks_closed() == 0) }

  roads.map(road => road.is_open())
}

// What each street costs a driver who sets out after these trips.
spec fn costs_after(earlier: [Trip], layout: Layout, roads: [Road]) -> [Size] {
  List.filled_by(
    roads.size,
    street => cost(layout.streets[street], roads[street], load_from(earlier, street)),
  )
}

// Whether the trip's route is open, and no other open route between its ends costs less.
spec fn Trip.is_cheapest(self, network: Network, open: [Bool], costs: [Size]) -> Bool {
  (from, to) = (@driver.from, @driver.to)
  network.can_drive(open, @route.steps, from, to)
    and @route.cost == routes.total(costs, @route.steps)
    and every other: List<Step> {
      if network.can_drive(open, other, from, to) { @route.cost <= routes.total(costs, other) }
    }
}

// Whether there's an open way from the square to each end of the driver's trip.
pub spec fn is_served(driver: Driver, layout: Layout, open: [Bool]) -> Bool {
  layout.network.connects(open, layout.gates.square, driver.from)
    and layout.network.connects(open, layout.gates.square, driver.to)
}

// Returns none only if the closures leave this driver no route at all.
fn Traffic.next_trip(self, layout: Layout, roads: [Road], driver: Driver) -> Trip? {
  proved require @loads.size == roads.size
  spec open = open_streets(roads)
  claim match result {
    some(trip) => trip.driver == driver
      and trip.is_cheapest(layout.network, open, costs_after(@trips, layout, roads))
    none => not layout.network.connects(open, driver.from, driver.to)
  }

  claim if is_served(driver, layout, open) { result is not none }

  costs = List.filled_by(
    roads.size,
    street => cost(layout.streets[street], roads[street], @loads[street]),
  )
  found = layout.network.cheapest_from(driver.from, open_streets(roads), costs)
  Trip { driver, route: try found[driver.to] }
}

fn Traffic.add(edit self, take trip: Trip) {
  claim @trips == old @trips + [trip] and @loads.size == old @loads.size

  for street, edit load in @loads {
    if not trip.drives_down(street) { continue }
    match trip.driver.vehicle {
      :car => load.cars += 1
      :truck => load.trucks += 1
    }
  }

  @trips.push(trip)
}

// The drivers who have an open route, in the order that they set out.
pub spec fn able_to_drive(drivers: [Driver], network: Network, open: [Bool]) -> [Driver] {
  drivers.filter(driver => network.connects(open, driver.from, driver.to))
}

// Whether each trip takes the cheapest open route that's left by the trips before it.
pub spec fn are_cheapest(trips: [Trip], layout: Layout, roads: [Road]) -> Bool {
  every index in 0..trips.size {
    costs = costs_after(trips[..index], layout, roads)
    trips[index].is_cheapest(layout.network, open_streets(roads), costs)
  }
}

pub fn route_drivers(layout: Layout, roads: [Road], drivers: [Driver]) -> Traffic {
  claim result.loads.size == roads.size
  claim are_cheapest(result.trips, layout, roads)

  // Each driver who has an open route makes one trip, in the given order, and nobody else does.
  claim result.trips.map(trip => trip.driver)
    == able_to_drive(drivers, layout.network, open_streets(roads))

  claim if every driver in drivers { is_served(driver, layout, open_streets(roads)) } {
    result.trips.map(trip => trip.driver) == drivers
  }

  // Nobody drives on a mosaic that hasn't set.
  claim every street in 0..roads.size { roads[street].is_open() or result.loads[street] == Load {} }

  var traffic = Traffic { trips: [], loads: List.filled(roads.size, Load {}) }
  for driver in drivers {
    if traffic.next_trip(layout, roads, driver) is some(trip) { traffic.add(trip) }
  }

  traffic
}

pub fn Traffic.seconds(self) -> Int { @trips.sum(trip => trip.route.cost) }
