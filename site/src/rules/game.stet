// A year in a town. Its streets and tiles change in just two ways: a week passes, which is here, or
// a repair is ordered, which is in orders.stet. Changes to its plan are in planning.stet.
import random
import ./access { reaches_every_building }
import ./designs { Design }
import ./kiln { Glaze, Kiln }
import ./news { Headline }
import ./plan { Plan, PlanRefusal, Planned }
import ./road { Crew, Repair, Road, Surface, most_holes }
import ./town { Lot, Town }
import ./traffic { Traffic, open_streets }
import ./weather { Weather, weeks_in_season, weeks_in_year }

part orders, planning

pub type Game {
  pub readonly town: Town,
  pub readonly forecast: List<Weather>,
  pub readonly roads: List<Road>,
  pub readonly kiln: Kiln,
  // What all the trips of each finished week cost.
  pub readonly weekly_seconds: List<Int>,
  // The news of the last finished week.
  pub readonly headlines: List<Headline> = [],
  pub readonly plan: Plan = Plan(),
}
  // No closure ever cuts off a building.
  claim reaches_every_building(@town, open_streets(@roads))
  claim no_crew_is_in_two_places(@roads)
  claim @roads.size == @town.layout.streets.size
  claim @forecast.size == 52 and @weekly_seconds.size <= 52
  claim every road in @roads { road.holes <= 6 and road.strain < road.surface().strength }
  // The kiln fires at the start of each of the four seasons, and at no other time.
  claim @kiln.firings == 1 + min(@weekly_seconds.size / 13, 3)
  // Every week but the first has news.
  claim @headlines.is_empty() == @weekly_seconds.is_empty()
  // The plan never asks for a second mosaic on a street.
  claim every row in @plan.rows {
    row.street < @roads.size and @roads[row.street].mosaic.is_empty()
  }
  // The rest cover any way of changing a year that's added later. Only a week's passing takes time,
  // adds traffic wear or makes news.
  claim every method except [pass_week] {
    @weekly_seconds == old @weekly_seconds
      and @roads.map(road => road.traffic_wear) == (old @roads).map(road => road.traffic_wear)
  }
  claim every method except [pass_week] { @headlines == old @headlines }
  // Only an order spends a tile or mends a pothole.
  claim every method except [order] { @kiln.laid == old @kiln.laid }
  claim every method except [order] {
    every street in 0..@roads.size { @roads[street].holes >= (old @roads)[street].holes }
  }
  // Nothing changes the town or its weather.
  claim every method { identical(@town, old @town) and @forecast == old @forecast }

spec fn no_crew_is_in_two_places(roads: [Road]) -> Bool {
  every one in 0..roads.size {
    every other in 0..one {
      roads[one].crew() is none or roads[one].crew() != roads[other].crew()
    }
  }
}

// Starts the year with this much wear on each street.
pub fn Game.new(take town: Town, wear: [Size]) -> Game {
  require wear.size == town.street_count()
  require every amount in wear { amount / Surface.asphalt.strength <= most_holes }

  strength = Surface.asphalt.strength
  roads = wear.map(amount => Road { holes: amount / strength, strain: amount % strength })
  if not access.cut_off_buildings(town, open_streets(roads)).is_empty() {
    panic("a town is built in one piece")
  }

  Game { forecast: weather.year(town.seed), town, roads, kiln: Kiln(), weekly_seconds: [] }
}

// Last winter has worn every street a little, and broken about one in six.
pub fn start(seed: town.Seed) -> Game {
  claim result.town.seed == seed and result.town.has_trips_between_buildings()
  claim result.forecast == weather.year(seed)
  claim result.weekly_seconds.is_empty() and result.kiln.laid.is_empty()
  claim result.plan.rows.is_empty()
  claim every road in result.roads {
    road.work is none and road.surface() == :asphalt and road.traffic_wear == 0
  }

  place = town.generate(seed)
  var rng = random.stream(seed, 2), wear = List<Size>()
  for street in 0..place.street_count() {
    wear.push(if street % 6 == 0 { rng.between(1000, 3999) } else { rng.below(950) })
  }

  rng.shuffle(edit wear)
  Game(place, wear)
}

pub fn Game.week(self) -> Int { @weekly_seconds.size }

pub fn Game.is_over(self) -> Bool {
  claim result == (@weekly_seconds.size >= 52)

  @week() >= weeks_in_year
}

pub fn Game.traffic(self) -> Traffic {
  claim traffic.are_cheapest(result.trips, @town.layout, @roads)

  // Whatever has been closed, no driver is stranded, and each makes one trip in the town's order.
  claim if @town.has_trips_between_buildings() {
    result.trips.map(trip => trip.driver) == @town.drivers
  }

  traffic.route_drivers(@town.layout, @roads, @town.drivers)
}

pub spec fn Game.differs_only_in_news(self, other: Game) -> Bool {
  identical(@roads, other.roads)
    and identical(@kiln, other.kiln)
    and @weekly_seconds == other.weekly_seconds
    and @plan == other.plan
}

// The streets that the foreman began work on are just for the news.
pub fn Game.pass_week(edit self, foreman_began: [Size] = []) {
  claim terminates

  // It's refused just when the year is over, and then changes nothing.
  claim fails == old @is_over()
  claim if fails { identical(self, old self) }

  // Traffic wears each street by just the vehicles whose routes went down it.
  spec trips = (old self).traffic().trips
  claim fails or every street in 0..@roads.size {
    added = @roads[street].traffic_wear - (old @roads)[street].traffic_wear
    added == traffic.wear_from(trips, street, @town.layout.streets[street].kind)
  }

  // So a street that nobody used takes none.
  claim every street in 0..@roads.size {
    trips.any(trip => trip.drives_down(street))
      or @roads[street].traffic_wear == (old @roads)[street].traffic_wear
  }

  // Nothing but that wear and the weather's brings a street nearer to a pothole, or opens one.
  claim fails or every street in 0..@roads.size {
    (was, now) = ((old @roads)[street], @roads[street])
    wear = was.strain + now.traffic_wear - was.traffic_wear + @forecast[old @week()].wear
    strength = was.surface().strength
    now.strain == wear % strength and now.holes == min(was.holes + wear / strength, most_holes)
  }

  // Nobody wears a street that's closed.
  claim every street in 0..@roads.size {
    (old @roads)[street].is_open()
      or @roads[street].traffic_wear == (old @roads)[street].traffic_wear
  }

  // All the work moves on by a week, the week is charged with what its trips cost, and the plan is
  // left alone.
  claim fails
    or every street in 0..@roads.size { @roads[street].is_a_week_after((old @roads)[street]) }

  claim fails or @weekly_seconds == old @weekly_seconds + [trips.sum(trip => trip.route.cost)]
  claim @plan == old @plan

  if @is_over() { fail Refusal.year_is_over }
  driven = @traffic()
  sky = @forecast[@week()]
  next_week = @week() + 1
  before = copy @roads
  for street, edit road in @roads {
    proof traffic.wear_adds_up(driven.trips, street, @town.layout.streets[street].kind)
    road.pass_week(driven.loads[street].wear(@town.layout.streets[street].kind), sky.wear)
  }

  proof access.reopening_is_safe(@town, open_streets(old @roads), open_streets(@roads))
  @weekly_seconds.push(driven.seconds())
  fires = next_week % weeks_in_season == 0 and next_week < weeks_in_year
  if fires { @kiln.fire() }
  @headlines =
    news.headlines(@town.layout.streets, driven.loads, before, @roads, fires, foreman_began)
}

pub fn Game.hole_count(self) -> Int { @roads.sum(it => it.holes) }
