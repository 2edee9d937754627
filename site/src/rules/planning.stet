// Changing a year's plan: when it's refused, and that nothing else changes.
part of game

fn Game.all_open_but(self, street: Size) -> List<Bool> {
  claim result.size == @roads.size
  claim every index in 0..result.size { result[index] == (index != street) }

  List.filled_by(@roads.size, index => index != street)
}

// Returns why a mosaic can't be planned for the street, or none if it can.
pub fn Game.plan_refusal(self, street: Size) -> PlanRefusal? {
  // It gives the first reason that applies.
  claim if @is_over() {
    result == :year_is_over
  } else if @roads[street].surface() == :mosaic {
    result == :has_mosaic
  } else if @plan.rows.any(row => row.street == street) {
    result == :already_planned
  } else if not reaches_every_building(@town, @all_open_but(street)) {
    result is some(:cuts_off(count)) and count == access.stranded(@town, @all_open_but(street)).size
  } else if @plan.rows.size == 8 {
    result == :full
  } else {
    result is none
  }

  if @is_over() { return :year_is_over }
  if @roads[street].surface() == :mosaic { return :has_mosaic }
  if @plan.has(street) { return :already_planned }
  stranded = access.cut_off_buildings(@town, @all_open_but(street))
  if not stranded.is_empty() { return :cuts_off(stranded.size) }
  if @plan.rows.size >= plan.most_mosaics { return :full }
  none
}

// Whether no street, crew, tile, week or news differs.
pub spec fn Game.differs_only_in_plan(self, before: Game) -> Bool {
  identical(@roads, before.roads)
    and identical(@kiln, before.kiln)
    and @weekly_seconds == before.weekly_seconds
    and @headlines == before.headlines
}

pub fn Game.add_to_plan(edit self, street: Size, design: Design) {
  spec before = old self
  claim if fails reason {
    before.plan_refusal(street) == reason and identical(self, before)
  } else {
    before.plan_refusal(street) is none
      and @plan.rows == before.plan.rows + [Planned { street, design }]
  }

  claim @differs_only_in_plan(before)

  if @plan_refusal(street) is some(reason) { fail reason }
  @plan.add(Planned { street, design })
}

pub spec fn Game.has_planned(self, street: Size) -> Bool { not @is_over() and @plan.has(street) }

pub fn Game.move_up_plan(edit self, street: Size) {
  spec before = old self
  claim succeeds == (before.has_planned(street) and before.plan.rows.first()?.street != street)
  claim if fails { identical(self, before) } else { @plan.has_moved_up(before.plan, street) }
  claim @differs_only_in_plan(before)

  if @is_over() { fail PlanRefusal.year_is_over }
  @plan.move_up(street)
}

pub fn Game.remove_from_plan(edit self, street: Size) {
  spec before = old self
  claim succeeds == before.has_planned(street)
  claim if fails {
    identical(self, before)
  } else {
    @plan.rows == before.plan.rows.filter(row => row.street != street)
  }

  claim @differs_only_in_plan(before)

  if @is_over() { fail PlanRefusal.year_is_over }
  if not @plan.has(street) { fail PlanRefusal.not_planned }
  @plan.remove(street)
}
