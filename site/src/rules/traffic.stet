// A week's traffic. Drivers set out one after another, and each sees the queues that those before
// have made.
import ./layout { Kind, Layout, Street }
import ./road { Road }
import ./routes { Route, Step }
import ./town { Driver, Vehicle }

// A route's cost is in seconds, and a pothole counts for the time that a driver would give to miss
// it.
pub const pothole_seconds = 10
pub const roadwork_seconds = 20

// How much one vehicle wears a street by driving down it.
pub table damage(vehicle: Vehicle, kind: Kind) -> Size {
  :car   | :avenue => 3
  :car   | :street => 5
  :car   | :lane   => 8
  :truck | :avenue => 18
  :truck | :street => 90
  :truck | :lane   => 320
}

claim damage(:truck, :lane) == 40 * damage(:car, :lane) and damage(:car, :lane) > 0

pub data Trip { driver: Driver, route: Route }

pub fn Trip.drives_down(self, street: Int) -> Bool {
  @route.steps.any(step => step.street == street)
}

pub data Load { cars: Size = 0, trucks: Size = 0 }

pub fn Load.wear(self, kind: Kind) -> Size {
  @cars * damage(:car, kind) + @trucks * damage(:truck, kind)
}

pub spec fn users(trips: [Trip], street: Int, vehicle: Vehicle) -> Int {
  trips.count(trip => trip.driver.vehicle == vehicle and trip.drives_down(street))
}

pub type Traffic { pub readonly trips: List<Trip>, pub readonly loads: List<Load> }
  // A street's load is just the vehicles whose routes go down it.
  claim every street in 0..@loads.size {
    @loads[street].cars == users(@trips, street, :car)
      and @loads[street].trucks == users(@trips, street, :truck)
  }

pub fn cost(street: Street, road: Road, load: Load) -> Size {
  driving = street.length * street.kind.pace / 100
  queueing = (load.cars + 3 * load.trucks) / street.kind.width
  roadwork = if road.work is none { 0 } else { roadwork_seconds }
  driving + queueing + roadwork + road.holes * pothole_seconds
}

pub fn open_streets(roads: [Road]) -> List<Bool> { roads.map(road => road.is_open()) }

// What each street would cost the next driver to set out.
fn Traffic.costs(self, layout: Layout, roads: [Road]) -> List<Size> {
  List.filled_by(roads.size, street => cost(layout.streets[street], roads[street], @loads[street]))
}

// Returns none only if the closures leave this driver no route at all.
fn Traffic.choose_route(self, layout: Layout, roads: [Road], driver: Driver) -> Route? {
  spec open = open_streets(roads)
  spec costs = @costs(layout, roads)
  claim if result is some(route) {
    layout.network.can_drive(open, route.steps, driver.from, driver.to)
      and route.cost == routes.total(costs, route.steps)
  }

  claim every other: List<Step> {
    if layout.network.can_drive(open, other, driver.from, driver.to) {
      result is some(route) and route.cost <= routes.total(costs, other)
    }
  }

  layout.network.cheapest_from(driver.from, open_streets(roads), @costs(layout, roads))[driver.to]
}

fn Traffic.add(edit self, take trip: Trip) {
  claim @trips == old @trips + [trip] and @loads.size == old @loads.size

  for street, edit load in @loads {
    if not trip.drives_down(street) { continue }
    match trip.driver.vehicle {
      :car => load.cars += 1
      :truck => load.trucks += 1
    }
  }

  @trips.push(trip)
}

pub fn plan(layout: Layout, roads: [Road], drivers: [Driver]) -> Traffic {
  claim result.loads.size == roads.size
  claim every trip in result.trips {
    layout.network.can_drive(
      open_streets(roads),
      trip.route.steps,
      trip.driver.from,
      trip.driver.to,
    )
  }

  // Nobody drives on a mosaic that hasn't set.
  claim every street in 0..roads.size { roads[street].is_open() or result.loads[street] == Load {} }

  var traffic = Traffic { trips: [], loads: List.filled(roads.size, Load {}) }
  for driver in drivers {
    if traffic.choose_route(layout, roads, driver) is some(route) {
      traffic.add(Trip { driver, route })
    }
  }

  traffic
}

pub fn Traffic.seconds(self) -> Int { @trips.sum(trip => trip.route.cost) }
