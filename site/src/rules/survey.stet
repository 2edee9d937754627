// Ranks the streets by how much their potholes trouble this week's drivers.
import fields
import ./game { Game }

// A jolt is one vehicle meeting one pothole.
pub data Entry {
  street: Size,
  name: Text,
  surface: Text,
  potholes: Int,
  cars: Int,
  trucks: Int,
  jolts: Int,
}

pub Entry is fields.Fields

pub fn worst_first(year: Game) -> List<Entry> {
  claim result.size == year.roads.size
  claim every index in 1..result.size { result[index - 1].jolts >= result[index].jolts }
  claim every entry in result {
    year.roads.get(entry.street)?.holes == entry.potholes
      and entry.jolts == entry.potholes * (entry.cars + entry.trucks)
  }

  var entries = List<Entry>()
  for street, load in year.traffic().loads {
    road = year.roads[street]
    entries.push(Entry {
      street,
      name: year.town.layout.streets[street].name,
      surface: if road.is_open() { road.surface().label } else { "Closed" },
      potholes: road.holes,
      cars: load.cars,
      trucks: load.trucks,
      jolts: road.holes * (load.cars + load.trucks),
    })
  }

  entries.sorted_by(entry => (-entry.jolts, -entry.potholes))
}

// The street that Worst street chooses, or none if there isn't a pothole in town.
pub fn worst_street(ranking: [Entry]) -> Size? {
  ranking.first_where(entry => entry.potholes > 0)?.street
}
