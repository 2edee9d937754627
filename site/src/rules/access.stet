// Which houses can still be reached while some streets are closed.
import ./town { Lot, Town }

// Streets run both ways, so houses that the square reaches can reach each other too.
pub spec fn reaches_every_house(town: Town, open: [Bool]) -> Bool {
  every house in town.houses {
    town.layout.network.connects(open, town.layout.gates.square, house.corner)
  }
}

pub fn cut_off_houses(town: Town, open: [Bool]) -> List<Lot> {
  claim result.is_empty() == reaches_every_house(town, open)

  free = open.map(_ => Size(0))
  found = town.layout.network.cheapest_from(town.layout.gates.square, open, free)
  town.houses.filter(house => found[house.corner] is none)
}

pub proof fn reopening_is_safe(town: Town, before: [Bool], after: [Bool]) {
  require reaches_every_house(town, before)
  require before.size == after.size
    and every street in 0..before.size { after[street] or not before[street] }
  claim reaches_every_house(town, after)
}
