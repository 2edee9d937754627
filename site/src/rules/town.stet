// A town is all that stays the same through the year: its streets, buildings and drivers.
import random { Rng }
import ./geometry { Point }
import ./layout { Layout }

pub type Seed = Int where 1 <= it <= 9999, "Choose a number from 1 to 9999."

pub table Place | label: Str {
  quarry        | "Quarry"
  mill          | "Mill"
  kiln          | "Kiln"
  depot         | "Depot"
  market        | "Market"
  school        | "School"
}

// A building's plot. Its drive leads to a corner, so it can be reached whenever that corner can.
pub data Lot { corner: Size, at: Point }

pub data Landmark { key place: Place, lot: Lot }

pub type Vehicle = car | truck

// Someone who makes the same trip, between two corners, once each week.
pub data Driver { vehicle: Vehicle, from: Size, to: Size }

pub data Town {
  seed: Seed,
  name: Text,
  layout: Layout,
  landmarks: List<Landmark>,
  houses: List<Lot>,
  drivers: List<Driver>,
}

pub spec fn Town.has_building_at(self, corner: Int) -> Bool {
  @houses.any(house => house.corner == corner)
    or @landmarks.any(landmark => landmark.lot.corner == corner)
}

pub spec fn Town.has_trips_between_buildings(self) -> Bool {
  every driver in @drivers {
    @has_building_at(driver.from) and @has_building_at(driver.to)
  }
}

pub fn generate(seed: Seed) -> Town {
  claim result.seed == seed and result.has_trips_between_buildings()

  var rng = random.new(seed)
  var town = Town {
    seed,
    name: choose_name(edit rng),
    layout: layout.generate(edit rng),
    landmarks: [],
    houses: [],
    drivers: [],
  }

  town.build_landmarks(edit rng)
  town.build_houses(edit rng)
  town.add_drivers(edit rng)
  town
}

fn choose_name(edit rng: Rng) -> Text {
  starts = ["Tessel", "Grout", "Cobble", "Glaze", "Shard", "Ochre", "Cinder", "Bisque", "Puddle"]
  ends = ["wick", "ford", "bury", "mouth", "ham", "bridge", "stow", "worth"]
  "{starts[rng.below(starts.size)]}{ends[rng.below(ends.size)]}"
}

pub fn Town.street_count(self) -> Size { @layout.streets.size }

pub fn Town.buildings(self) -> List<Lot> { @houses + @landmarks.map(landmark => landmark.lot) }

// How far a point is from the edge of the nearest street, building or river bank.
pub fn Town.room_at(self, point: Point) -> F64 {
  var room =
    min(min(point.x, layout.map_width - point.x), min(point.y, layout.map_height - point.y))
  for index, street in @layout.streets {
    (from, to) = @layout.ends(index)
    room = min(
      room,
      point.distance_to_line(from, to) - F64(street.kind.width * layout.tile_size / 2 + 4),
    )
  }

  for index in 1..@layout.river.size {
    room = min(room, point.distance_to_line(@layout.river[index - 1], @layout.river[index]) - 28.0)
  }

  for landmark in @landmarks { room = min(room, point.distance_to(landmark.lot.at) - 36.0) }
  for house in @houses { room = min(room, point.distance_to(house.at) - 16.0) }
  room
}

// The four plots that lie diagonally from a corner.
fn Town.lots_around(self, corner: Size, distance: F64) -> List<Lot> {
  [225.0, 315.0, 45.0, 135.0].map(degrees => Lot {
    corner,
    at: @layout.corners[corner].moved(degrees, distance),
  })
}

fn Town.build_landmarks(edit self, edit rng: Rng) {
  for place in Place.all {
    corner: Size = match place {
      :quarry => @layout.gates.west
      :mill => @layout.gates.east
      :kiln => @layout.gates.north
      :depot => @layout.gates.south
      :market => @layout.gates.square
      :school => @quiet_corner(edit rng)
    }

    lot = @lots_around(corner, 82.0).max_by(it => min(@room_at(it.at), 40.0))
      else panic("a corner has four lots")
    @landmarks.push(Landmark { place, lot })
  }
}

fn Town.quiet_corner(self, edit rng: Rng) -> Size {
  loop {
    corner = rng.below(@layout.corners.size)
    if @landmarks.all(landmark => landmark.lot.corner != corner) { return corner }
  }
}

// Each corner gets a house on the first plot that has room, and perhaps on the others.
fn Town.build_houses(edit self, edit rng: Rng) {
  for corner in 0..@layout.corners.size {
    var lots = @lots_around(corner, F64(rng.between(53, 60))), has_house = false
    rng.shuffle(edit lots)
    for lot in lots {
      if @room_at(lot.at) < 16.0 or (has_house and rng.below(2) == 0) { continue }
      @houses.push(lot)
      has_house = true
    }
  }
}

fn Town.corner_of(self, place: Place) -> Size { @landmarks[Int(place)].lot.corner }

const hauls: List<(Place, Place)> = [
  (:quarry, :kiln), (:quarry, :depot), (:quarry, :mill), (:mill, :depot),
  (:mill, :market), (:kiln, :depot), (:kiln, :mill), (:depot, :quarry),
]

// Each house has one car, which goes to a landmark or to a friend's corner.
fn Town.add_drivers(edit self, edit rng: Rng) {
  claim @has_trips_between_buildings()

  var drivers = hauls.map(((from, to)) => Driver {
    vehicle: :truck,
    from: @corner_of(from),
    to: @corner_of(to),
  })

  for house in @houses {
    lots = if rng.below(2) == 0 { @landmarks.map(landmark => landmark.lot) } else { @houses }
    goal = rng.choice(lots.filter(lot => lot.corner != house.corner))
      else panic("a town has several corners")
    drivers.push(Driver { vehicle: :car, from: house.corner, to: goal.corner })
  }

  rng.shuffle(edit drivers)
  @drivers = drivers
}
