// Which buildings can still be reached while some streets are closed.
import ./town { Lot, Town }

// Streets run both ways, so buildings that the square reaches can reach each other too.
pub spec fn reaches_every_building(town: Town, open: [Bool]) -> Bool {
  (every house in town.houses { reaches(town, open, house) })
    and every landmark in town.landmarks { reaches(town, open, landmark.lot) }
}

pub spec fn reaches(town: Town, open: [Bool], lot: Lot) -> Bool {
  town.layout.network.connects(open, town.layout.gates.square, lot.corner)
}

pub spec fn stranded(town: Town, open: [Bool]) -> [Lot] {
  (town.houses + town.landmarks.map(landmark => landmark.lot)).filter(
    lot => not reaches(town, open, lot)
  )
}

pub fn cut_off_buildings(town: Town, open: [Bool]) -> List<Lot> {
  claim identical(result, stranded(town, open))
  claim result.is_empty() == reaches_every_building(town, open)

  free = open.map(_ => Size(0))
  found = town.layout.network.cheapest_from(town.layout.gates.square, open, free)
  town.buildings().filter(lot => found[lot.corner] is none)
}

pub proof fn reopening_is_safe(town: Town, before: [Bool], after: [Bool]) {
  require reaches_every_building(town, before)
  require before.size == after.size
    and every street in 0..before.size { after[street] or not before[street] }
  claim reaches_every_building(town, after)
}
