// A town that's small enough to work out by hand. The numbers in brackets are streets.
//
//     0 ====== High Avenue [0] ====== 1 -- End Street [3] -- 3
//      \                             /
//       Pear Lane [1] -- 2 -- Ivy Lane [2]
import ./geometry { Point }
import ./layout { Gates, Layout, Street }
import ./routes { Link, Network }
import ./town { Driver, Lot, Seed, Town }

pub const high_avenue = 0
pub const pear_lane = 1
pub const ivy_lane = 2
pub const end_street = 3

pub const car = Driver { vehicle: :car, from: 0, to: 1 }
pub const truck = Driver { vehicle: :truck, from: 0, to: 1 }

// A whole year as the page saves it, with a week on each line. Its figures were recorded from the
// game, so a test of them fails if a change would alter the years that players have saved.
pub const saved_year: Str = embed "town_42.json"

// Empty and smooth, the avenue takes 20 seconds, and each lane takes 30.
pub fn hamlet(drivers: [Driver], house_corners: [Size] = [0, 1, 2, 3]) -> Town {
  ends: List<(Size, Size)> = [(0, 1), (0, 2), (2, 1), (1, 3)]
  at = Point { x: 0.0, y: 0.0 }
  streets = Layout {
    network: Network { corner_count: 4, links: ends.map(((from, to)) => Link { from, to }) },
    corners: List.filled(4, at),
    streets: [
      Street { name: "High Avenue", kind: :avenue, length: 100, is_bridge: false },
      Street { name: "Pear Lane", kind: :lane, length: 100, is_bridge: false },
      Street { name: "Ivy Lane", kind: :lane, length: 100, is_bridge: false },
      Street { name: "End Street", kind: :street, length: 100, is_bridge: false },
    ],
    river: [],
    gates: Gates { square: 0, west: 0, east: 1, north: 0, south: 2 },
  }

  houses = house_corners.map(corner => Lot { corner, at })
  Town { seed: 1, name: "Hamlet", layout: streets, landmarks: [], houses, drivers }
}

pub const no_such_street = 999

// A street's number in one of the game's own towns.
pub fn street_named(name: Str, seed: Seed = 1) -> Size {
  streets = town.generate(seed).layout.streets
  streets.find_where(street => street.name == name) else panic("town {seed} has no {name}")
}
