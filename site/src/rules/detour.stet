// What closing one more street would do to this week's traffic.
import ./game { Game }
import ./layout { Street }
import ./traffic

// The net change in a street's traffic, where that means more wear.
pub data Surge { key street: Size, cars: Int, trucks: Int, wear: Int }

// This is the harm that the player is warned of.
pub fn Surge.puts_trucks_on_lane(self, streets: [Street]) -> Bool {
  @trucks > 0 and streets[@street].kind == :lane
}

// The surge that does the most wear comes first.
pub fn surges(year: Game, closed: Size) -> List<Surge> {
  claim every index in 1..result.size { result[index - 1].wear >= result[index].wear }
  claim every surge in result { surge.wear > 0 and surge.street != closed }

  var roads = copy year.roads, found = List<Surge>()
  roads[closed].work = :setting
  before = year.traffic().loads
  after = traffic.route_drivers(year.town.layout, roads, year.town.drivers).loads
  for index, street in year.town.layout.streets {
    wear = Int(after[index].wear(street.kind)) - before[index].wear(street.kind)
    cars = Int(after[index].cars) - before[index].cars
    trucks = Int(after[index].trucks) - before[index].trucks
    if wear > 0 { found.push(Surge { street: index, cars, trucks, wear }) }
  }

  found.sorted_by(surge => -surge.wear)
}
