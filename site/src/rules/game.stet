// A year in a town. Its streets and tiles change in just two ways: a repair is ordered, or a week
// passes.
import random
import ./access { reaches_every_building }
import ./designs { Design }
import ./kiln { Glaze, Kiln }
import ./news { Headline }
import ./plan { Plan, PlanRefusal, Planned }
import ./road { Crew, Repair, Road, Surface, most_holes }
import ./town { Lot, Town }
import ./traffic { Traffic, open_streets }
import ./weather { Weather, weeks_in_season, weeks_in_year }

pub type Refusal =
  | year_is_over
  | already_begun
  | nothing_to_mend
  | cuts_off(buildings: Int)
  | no_crew
  | short_of(Glaze)

pub type Game {
  pub readonly town: Town,
  pub readonly forecast: List<Weather>,
  pub readonly roads: List<Road>,
  pub readonly kiln: Kiln,
  // What all the trips of each finished week cost.
  pub readonly weekly_seconds: List<Int>,
  // The news of the last finished week.
  pub readonly headlines: List<Headline> = [],
  pub readonly plan: Plan = Plan(),
}
  claim reaches_every_building(@town, open_streets(@roads))
  claim no_crew_is_in_two_places(@roads)
  claim @roads.size == @town.layout.streets.size
  claim @forecast.size == 52 and @weekly_seconds.size <= 52
  claim every road in @roads { road.holes <= 6 and road.strain < road.surface().strength }
  // The kiln fires at the start of each of the four seasons, and at no other time.
  claim @kiln.firings == 1 + min(@weekly_seconds.size / 13, 3)
  // Every week but the first has news.
  claim @headlines.is_empty() == @weekly_seconds.is_empty()
  // The plan never asks for a second mosaic on a street.
  claim every row in @plan.rows {
    row.street < @roads.size and @roads[row.street].mosaic.is_empty()
  }
  // These cover any way of changing a year that's added later.
  claim every method except [pass_week] {
    @weekly_seconds == old @weekly_seconds
      and @roads.map(road => road.traffic_wear) == (old @roads).map(road => road.traffic_wear)
  }
  claim every method except [pass_week] { @headlines == old @headlines }
  claim every method except [order] { @kiln.laid == old @kiln.laid }
  claim every method except [order] {
    every street in 0..@roads.size { @roads[street].holes >= (old @roads)[street].holes }
  }
  claim every method { identical(@town, old @town) and @forecast == old @forecast }

spec fn no_crew_is_in_two_places(roads: [Road]) -> Bool {
  every one in 0..roads.size {
    every other in 0..one {
      roads[one].crew() is none or roads[one].crew() != roads[other].crew()
    }
  }
}

// Starts the year with this much wear on each street.
pub fn Game.new(take town: Town, wear: [Size]) -> Game {
  require wear.size == town.street_count()
  require every amount in wear { amount / Surface.asphalt.strength <= most_holes }

  strength = Surface.asphalt.strength
  roads = wear.map(amount => Road { holes: amount / strength, strain: amount % strength })
  if not access.cut_off_buildings(town, open_streets(roads)).is_empty() {
    panic("a town is built in one piece")
  }

  Game { forecast: weather.year(town.seed), town, roads, kiln: Kiln(), weekly_seconds: [] }
}

// Last winter has worn every street a little, and broken about one in six.
pub fn start(seed: town.Seed) -> Game {
  claim result.town.seed == seed and result.town.has_trips_between_buildings()
  claim result.forecast == weather.year(seed)
  claim result.weekly_seconds.is_empty() and result.kiln.laid.is_empty()
  claim result.plan.rows.is_empty()
  claim every road in result.roads {
    road.work is none and road.surface() == :asphalt and road.traffic_wear == 0
  }

  place = town.generate(seed)
  var rng = random.stream(seed, 2), wear = List<Size>()
  for street in 0..place.street_count() {
    wear.push(if street % 6 == 0 { rng.between(1000, 3999) } else { rng.below(950) })
  }

  rng.shuffle(edit wear)
  Game(place, wear)
}

pub fn Game.week(self) -> Int { @weekly_seconds.size }

pub fn Game.is_over(self) -> Bool {
  claim result == (@weekly_seconds.size >= 52)

  @week() >= weeks_in_year
}

pub fn Game.traffic(self) -> Traffic {
  claim traffic.are_cheapest(result.trips, @town.layout, @roads)

  // Whatever has been closed, no driver is stranded, and each makes one trip in the town's order.
  claim if @town.has_trips_between_buildings() {
    result.trips.map(trip => trip.driver) == @town.drivers
  }

  traffic.route_drivers(@town.layout, @roads, @town.drivers)
}

spec fn Game.is_free(self, crew: Crew) -> Bool {
  every road in @roads { road.crew() != crew }
}

spec fn Game.has_free_crew(self) -> Bool { @is_free(:ada) or @is_free(:bo) }

pub fn Game.free_crew(self) -> Crew? {
  claim if result is some(crew) { @is_free(crew) } else { not @has_free_crew() }

  Crew.all.first_where(crew => @roads.all(it => it.crew() != crew))
}

fn Game.open_without(self, street: Size) -> List<Bool> {
  claim result.size == @roads.size
  claim every index in 0..result.size {
    result[index] == (index != street and @roads[index].is_open())
  }

  var open = open_streets(@roads)
  open[street] = false
  open
}

pub fn Game.cut_off_by_closing(self, street: Size) -> List<Lot> {
  claim identical(result, access.stranded(@town, @open_without(street)))

  access.cut_off_buildings(@town, @open_without(street))
}

pub fn Game.tiles_for(self, street: Size, repair: Repair) -> List<Glaze> {
  claim match repair {
    :fill(glaze) => result == List.filled(4 * @roads[street].holes, glaze)
    :mosaic(design) => design.paves(@town.layout.streets[street], result)
  }

  @roads[street].tiles_for(@town.layout.streets[street], repair)
}

// Any pothole can be mended either way, and a street that has no mosaic can always be given one.
spec fn Game.has_work_for(self, street: Size, repair: Repair) -> Bool {
  @roads[street].holes > 0 or (repair is :mosaic(_) and @roads[street].mosaic.is_empty())
}

// Whether an order breaks no rule.
pub spec fn Game.allows(self, street: Size, repair: Repair) -> Bool {
  not @is_over()
    and @roads[street].work is none
    and @has_work_for(street, repair)
    and (repair is :fill(_) or reaches_every_building(@town, @open_without(street)))
    and @has_free_crew()
    and @kiln.has_enough_for(@tiles_for(street, repair))
}

// Returns why the repair can't be ordered now, or none if it can.
pub fn Game.refusal(self, street: Size, repair: Repair) -> Refusal? {
  claim (result is none) == @allows(street, repair)

  // It never says that a building would be cut off unless one really would.
  claim if result is some(:cuts_off(_)) { not reaches_every_building(@town, @open_without(street)) }

  // Whichever reason it gives is true.
  claim match result {
    some(:year_is_over) => @is_over()
    some(:already_begun) => @roads[street].work is not none
    some(:nothing_to_mend) => not @has_work_for(street, repair)
    some(:cuts_off(count)) =>
      repair is :mosaic(_) and count == access.stranded(@town, @open_without(street)).size
    some(:no_crew) => not @has_free_crew()
    some(:short_of(glaze)) => kiln.count_of(@tiles_for(street, repair), glaze) > @kiln.stock(glaze)
    none => true
  }

  road = @roads[street]
  is_closure = repair is :mosaic(_)
  if @is_over() { return :year_is_over }
  if road.work is not none { return :already_begun }
  if road.holes == 0 and (not is_closure or road.surface() == :mosaic) { return :nothing_to_mend }
  if is_closure {
    stranded = @cut_off_by_closing(street)
    if not stranded.is_empty() { return :cuts_off(stranded.size) }
  }

  if @free_crew() is none { return :no_crew }
  :short_of(try @kiln.shortage(@tiles_for(street, repair)))
}

// Returns the crew that takes the job.
pub fn Game.order(edit self, street: Size, repair: Repair) -> ignorable Crew {
  spec before = old self
  claim terminates
  claim succeeds == before.allows(street, repair)
  claim if fails { identical(self, before) }
  claim if fails reason { before.refusal(street, repair) == reason }
  claim if succeeds {
    @kiln.laid == before.kiln.laid + before.tiles_for(street, repair)
  }

  claim if succeeds {
    before.is_free(result)
      and @roads[street].has_begun(
        before.roads[street],
        @town.layout.streets[street],
        repair,
        result,
      )
  }

  // It touches no other street, fires no tiles, and takes no time.
  claim @roads.size == before.roads.size
  claim every other in 0..@roads.size {
    other == street or identical(@roads[other], before.roads[other])
  }

  claim @kiln.firings == before.kiln.firings and @weekly_seconds == before.weekly_seconds

  // A mosaic takes its own street off the plan, and an order does nothing else to the plan.
  claim @plan.rows
    == if succeeds and repair is :mosaic(_) {
      before.plan.rows.filter(row => row.street != street)
    } else {
      before.plan.rows
    }

  claim if repair is :mosaic(_) and not reaches_every_building(@town, before.open_without(street)) {
    fails
  }

  claim every index in 0..@roads.size {
    @roads[index].traffic_wear == before.roads[index].traffic_wear
  }

  if @refusal(street, repair) is some(reason) { fail reason }
  crew = @free_crew() else panic("a repair is refused unless a crew is free")
  @kiln.spend(@tiles_for(street, repair))
  @roads[street].begin(@town.layout.streets[street], repair, crew)
  if repair is :mosaic(_) { @plan.remove(street) }
  crew
}

fn Game.all_open_but(self, street: Size) -> List<Bool> {
  claim result.size == @roads.size
  claim every index in 0..result.size { result[index] == (index != street) }

  List.filled_by(@roads.size, index => index != street)
}

// Returns why a mosaic can't be planned for the street, or none if it can.
pub fn Game.plan_refusal(self, street: Size) -> PlanRefusal? {
  // It gives the first reason that applies.
  claim if @is_over() {
    result == :year_is_over
  } else if @roads[street].surface() == :mosaic {
    result == :has_mosaic
  } else if @plan.rows.any(row => row.street == street) {
    result == :already_planned
  } else if not reaches_every_building(@town, @all_open_but(street)) {
    result is some(:cuts_off(count)) and count == access.stranded(@town, @all_open_but(street)).size
  } else if @plan.rows.size == 8 {
    result == :full
  } else {
    result is none
  }

  if @is_over() { return :year_is_over }
  if @roads[street].surface() == :mosaic { return :has_mosaic }
  if @plan.has(street) { return :already_planned }
  stranded = access.cut_off_buildings(@town, @all_open_but(street))
  if not stranded.is_empty() { return :cuts_off(stranded.size) }
  if @plan.rows.size >= plan.most_mosaics { return :full }
  none
}

// Whether no street, crew, tile, week or news differs.
pub spec fn Game.differs_only_in_plan(self, before: Game) -> Bool {
  identical(@roads, before.roads)
    and identical(@kiln, before.kiln)
    and @weekly_seconds == before.weekly_seconds
    and @headlines == before.headlines
}

pub fn Game.add_to_plan(edit self, street: Size, design: Design) {
  spec before = old self
  claim if fails reason {
    before.plan_refusal(street) == reason and identical(self, before)
  } else {
    before.plan_refusal(street) is none
      and @plan.rows == before.plan.rows + [Planned { street, design }]
  }

  claim @differs_only_in_plan(before)

  if @plan_refusal(street) is some(reason) { fail reason }
  @plan.add(Planned { street, design })
}

pub spec fn Game.has_planned(self, street: Size) -> Bool { not @is_over() and @plan.has(street) }

pub fn Game.move_up_plan(edit self, street: Size) {
  spec before = old self
  claim succeeds == (before.has_planned(street) and before.plan.rows.first()?.street != street)
  claim if fails { identical(self, before) } else { @plan.has_moved_up(before.plan, street) }
  claim @differs_only_in_plan(before)

  if @is_over() { fail PlanRefusal.year_is_over }
  @plan.move_up(street)
}

pub fn Game.remove_from_plan(edit self, street: Size) {
  spec before = old self
  claim succeeds == before.has_planned(street)
  claim if fails {
    identical(self, before)
  } else {
    @plan.rows == before.plan.rows.filter(row => row.street != street)
  }

  claim @differs_only_in_plan(before)

  if @is_over() { fail PlanRefusal.year_is_over }
  if not @plan.has(street) { fail PlanRefusal.not_planned }
  @plan.remove(street)
}

pub spec fn Game.differs_only_in_news(self, other: Game) -> Bool {
  identical(@roads, other.roads)
    and identical(@kiln, other.kiln)
    and @weekly_seconds == other.weekly_seconds
    and @plan == other.plan
}

// The streets that the foreman began work on are just for the news.
pub fn Game.pass_week(edit self, foreman_began: [Size] = []) {
  // Traffic wears each street by just the vehicles whose routes went down it.
  spec trips = (old self).traffic().trips
  claim fails or every street in 0..@roads.size {
    added = @roads[street].traffic_wear - (old @roads)[street].traffic_wear
    added == traffic.wear_from(trips, street, @town.layout.streets[street].kind)
  }

  // So a street that nobody used takes none.
  claim every street in 0..@roads.size {
    trips.any(trip => trip.drives_down(street))
      or @roads[street].traffic_wear == (old @roads)[street].traffic_wear
  }

  // Nothing but that wear and the weather's brings a street nearer to a pothole, or opens one.
  claim fails or every street in 0..@roads.size {
    (was, now) = ((old @roads)[street], @roads[street])
    wear = was.strain + now.traffic_wear - was.traffic_wear + @forecast[old @week()].wear
    strength = was.surface().strength
    now.strain == wear % strength and now.holes == min(was.holes + wear / strength, most_holes)
  }

  // Nobody wears a street that's closed.
  claim every street in 0..@roads.size {
    (old @roads)[street].is_open()
      or @roads[street].traffic_wear == (old @roads)[street].traffic_wear
  }

  // All the work moves on by a week, and the week is charged with what its trips cost.
  claim fails
    or every street in 0..@roads.size { @roads[street].is_a_week_after((old @roads)[street]) }

  claim fails or @weekly_seconds == old @weekly_seconds + [trips.sum(trip => trip.route.cost)]
  claim terminates
  claim fails == old @is_over()
  claim if fails { identical(self, old self) }
  claim @kiln.laid == old @kiln.laid and @plan == old @plan

  if @is_over() { fail Refusal.year_is_over }
  driven = @traffic()
  sky = @forecast[@week()]
  next_week = @week() + 1
  before = copy @roads
  for street, edit road in @roads {
    proof traffic.wear_adds_up(driven.trips, street, @town.layout.streets[street].kind)
    road.pass_week(driven.loads[street].wear(@town.layout.streets[street].kind), sky.wear)
  }

  proof access.reopening_is_safe(@town, open_streets(old @roads), open_streets(@roads))
  @weekly_seconds.push(driven.seconds())
  fires = next_week % weeks_in_season == 0 and next_week < weeks_in_year
  if fires { @kiln.fire() }
  @headlines =
    news.headlines(@town.layout.streets, driven.loads, before, @roads, fires, foreman_began)
}

pub fn Game.hole_count(self) -> Int { @roads.sum(it => it.holes) }
