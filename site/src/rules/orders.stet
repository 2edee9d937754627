// Ordering a repair: when it's refused, and what it does.
part of game

pub type Refusal =
  | year_is_over
  | already_begun
  | nothing_to_mend
  | cuts_off(buildings: Int)
  | no_crew
  | short_of(Glaze)

spec fn Game.is_free(self, crew: Crew) -> Bool {
  every road in @roads { road.crew() != crew }
}

spec fn Game.has_free_crew(self) -> Bool { @is_free(:ada) or @is_free(:bo) }

pub fn Game.free_crew(self) -> Crew? {
  claim if result is some(crew) { @is_free(crew) } else { not @has_free_crew() }

  Crew.all.first_where(crew => @roads.all(it => it.crew() != crew))
}

fn Game.open_without(self, street: Size) -> List<Bool> {
  claim result.size == @roads.size
  claim every index in 0..result.size {
    result[index] == (index != street and @roads[index].is_open())
  }

  var open = open_streets(@roads)
  open[street] = false
  open
}

pub fn Game.cut_off_by_closing(self, street: Size) -> List<Lot> {
  claim identical(result, access.stranded(@town, @open_without(street)))

  access.cut_off_buildings(@town, @open_without(street))
}

pub fn Game.tiles_for(self, street: Size, repair: Repair) -> List<Glaze> {
  claim match repair {
    :fill(glaze) => result == List.filled(4 * @roads[street].holes, glaze)
    :mosaic(design) => design.paves(@town.layout.streets[street], result)
  }

  @roads[street].tiles_for(@town.layout.streets[street], repair)
}

// Any pothole can be mended either way, and a street that has no mosaic can always be given one.
spec fn Game.has_work_for(self, street: Size, repair: Repair) -> Bool {
  @roads[street].holes > 0 or (repair is :mosaic(_) and @roads[street].mosaic.is_empty())
}

// Whether an order breaks no rule.
pub spec fn Game.allows(self, street: Size, repair: Repair) -> Bool {
  not @is_over()
    and @roads[street].work is none
    and @has_work_for(street, repair)
    and (repair is :fill(_) or reaches_every_building(@town, @open_without(street)))
    and @has_free_crew()
    and @kiln.has_enough_for(@tiles_for(street, repair))
}

// Returns why the repair can't be ordered now, or none if it can.
pub fn Game.refusal(self, street: Size, repair: Repair) -> Refusal? {
  claim (result is none) == @allows(street, repair)

  // It never says that a building would be cut off unless one really would.
  claim if result is some(:cuts_off(_)) { not reaches_every_building(@town, @open_without(street)) }

  // Whichever reason it gives is true.
  claim match result {
    some(:year_is_over) => @is_over()
    some(:already_begun) => @roads[street].work is not none
    some(:nothing_to_mend) => not @has_work_for(street, repair)
    some(:cuts_off(count)) =>
      repair is :mosaic(_) and count == access.stranded(@town, @open_without(street)).size
    some(:no_crew) => not @has_free_crew()
    some(:short_of(glaze)) => kiln.count_of(@tiles_for(street, repair), glaze) > @kiln.stock(glaze)
    none => true
  }

  road = @roads[street]
  is_closure = repair is :mosaic(_)
  if @is_over() { return :year_is_over }
  if road.work is not none { return :already_begun }
  if road.holes == 0 and (not is_closure or road.surface() == :mosaic) { return :nothing_to_mend }
  if is_closure {
    stranded = @cut_off_by_closing(street)
    if not stranded.is_empty() { return :cuts_off(stranded.size) }
  }

  if @free_crew() is none { return :no_crew }
  :short_of(try @kiln.shortage(@tiles_for(street, repair)))
}

// Returns the crew that takes the job. Game's own claims say that it takes no time, fires no tiles
// and adds no traffic wear.
pub fn Game.order(edit self, street: Size, repair: Repair) -> ignorable Crew {
  spec before = old self
  claim terminates

  // It's accepted just when it breaks no rule. A refusal gives its reason, and changes nothing.
  claim succeeds == before.allows(street, repair)
  claim if fails reason {
    before.refusal(street, repair) == reason and identical(self, before)
  }

  // A closure that would cut off a building is refused. That follows from `allows`, but it's one of
  // the brief's four rules, so it doesn't rest on that alone.
  claim if repair is :mosaic(_) and not reaches_every_building(@town, before.open_without(street)) {
    fails
  }

  // It spends just the tiles that it lays.
  claim if succeeds {
    @kiln.laid == before.kiln.laid + before.tiles_for(street, repair)
  }

  // A free crew begins work on this street, and no other street is touched.
  claim if succeeds { before.is_free(result) }
  claim if succeeds {
    @roads[street].has_begun(before.roads[street], @town.layout.streets[street], repair, result)
  }

  claim every other in 0..@roads.size {
    other == street or identical(@roads[other], before.roads[other])
  }

  // A mosaic takes its own street off the plan, and an order does nothing else to the plan.
  claim @plan.rows
    == if succeeds and repair is :mosaic(_) {
      before.plan.rows.filter(row => row.street != street)
    } else {
      before.plan.rows
    }

  if @refusal(street, repair) is some(reason) { fail reason }
  crew = @free_crew() else panic("a repair is refused unless a crew is free")
  @kiln.spend(@tiles_for(street, repair))
  @roads[street].begin(@town.layout.streets[street], repair, crew)
  if repair is :mosaic(_) { @plan.remove(street) }
  crew
}
