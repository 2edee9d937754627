// The foreman, who lays the plan's mosaics and fills the worst potholes. Saved years are played
// again through these rules, so no choice that they make may ever change. A new rule needs a new
// Habit, and new moves that ask for it.
import ./game { Game, Refusal }
import ./kiln { Glaze, count_of }
import ./road { Crew, Repair }
import ./score { Benchmark, Score }
import ./survey
import ./weather { weeks_in_season }

// How many potholes a street needs before the foreman fills it. The foreman used to be eager, and
// still is in the moves that were saved then.
pub table Habit | least_holes: Size {
  eager         | 1
  patient       | 2
}

pub data Order { street: Size, repair: Repair }

// The year after the player has given these orders, or none if one of them would be refused.
pub spec fn by_hand(year: Game, orders: [Order]) -> Game? {
  last = orders.last() else return year
  after_order(try by_hand(year, orders[..orders.size - 1]), last)
}

// The year at its end, if the patient foreman runs each week that's left.
pub spec fn ending(year: Game) -> Game {
  after_weeks(year, :patient, 52 - year.weekly_seconds.size)
}

pub spec fn after_weeks(year: Game, habit: Habit, count: Int) -> Game {
  if count <= 0 {
    year
  } else {
    after_weeks(after_foremans_week(year, habit), habit, count - 1)
  }
}

proof fn one_more_week(year: Game, habit: Habit, count: Int) {
  require count >= 0
  claim identical(
    after_weeks(year, habit, count + 1),
    after_weeks(after_weeks(year, habit, count), habit, 1),
  )

  if count > 0 { one_more_week(after_weeks(year, habit, 1), habit, count - 1) }
}

// These three are for the claims. They're ordinary functions, since a spec function can't panic.
fn after_order(take year: Game, order: Order) -> Game? {
  if order.street >= year.roads.size { return none }
  _ = year.order(order.street, order.repair) catch _ { return none }
  year
}

fn after_next_week(take year: Game) -> Game? {
  year.pass_week() catch _ { return none }
  year
}

fn after_foremans_week(take year: Game, habit: Habit) -> Game {
  _ = run_week(edit year, habit) catch _ { return year }
  year
}

// A glaze's stock, less what the plan still needs of it.
fn spare(year: Game, glaze: Glaze) -> Int {
  year.kiln.stock(glaze)
    - year.plan.rows.sum(row => count_of(year.tiles_for(row.street, :mosaic(row.design)), glaze))
}

// This is kept apart from `spare`, so that a slip there would break the claim below.
spec fn needed_by_plan(year: Game, glaze: Glaze) -> Int {
  year.plan.rows.sum(row => count_of(year.tiles_for(row.street, :mosaic(row.design)), glaze))
}

// The fill that a free crew is given, or none if it rests.
fn next_fill(year: Game, habit: Habit) -> Order? {
  // A fill is for a pothole, and never takes a tile that the plan needs.
  claim if result is some(order) {
    order.street < year.roads.size
      and order.repair is :fill(glaze)
      and year.roads[order.street].holes > 0
      and 4 * year.roads[order.street].holes + needed_by_plan(year, glaze) <= year.kiln.stock(glaze)
  }

  claim if habit == :patient and result is some(order) { year.roads[order.street].holes >= 2 }

  worst = try survey.worst_first(year).first_where(entry => entry.potholes >= habit.least_holes)
  street = worst.street
  glaze = Glaze.all.max_by(it => spare(year, it)) else panic("there are six glazes")
  if spare(year, glaze) < year.tiles_for(street, :fill(glaze)).size { return none }
  Order { street, repair: :fill(glaze) }
}

// Whether every mosaic among the orders is in the year's plan, with the same design.
spec fn lays_only_what_is_planned(year: Game, orders: [Order]) -> Bool {
  every order in orders {
    if order.repair is :mosaic(design) {
      year.plan.rows.any(row => row.street == order.street and row.design == design)
    }
  }
}

// Whether every fill among the orders is for a street that has two or more potholes.
spec fn fills_only_two_or_more(year: Game, orders: [Order]) -> Bool {
  every order in orders {
    if order.repair is :fill(_) {
      order.street < year.roads.size and year.roads[order.street].holes >= 2
    }
  }
}

// Whether no street that had just one pothole has gained a patch.
pub spec fn leaves_lone_potholes(before: Game, after: Game) -> Bool {
  after.roads.size == before.roads.size and every street in 0..before.roads.size {
    before.roads[street].holes != 1
      or after.roads[street].patches.size <= before.roads[street].patches.size
  }
}

// The first step: goes down the plan, and begins each mosaic that wouldn't be refused.
fn begin_planned_mosaics(edit year: Game) -> List<Order> {
  spec before = old year
  claim identical(by_hand(before, result), some(year))
  claim lays_only_what_is_planned(before, result)
  claim every order in result { order.repair is :mosaic(_) }
  claim adds_no_patch_or_pothole(before, year)
  claim year.weekly_seconds == before.weekly_seconds and identical(year.town, before.town)

  var given = List<Order>()
  for row in copy year.plan.rows {
    invariant identical(by_hand(before, given), some(year))

    _ = year.order(row.street, :mosaic(row.design)) catch _ { continue }
    given.push(Order { street: row.street, repair: :mosaic(row.design) })
  }

  given
}

// The second step: gives each crew that's still free a fill, looking again after each one.
fn fill_worst_streets(edit year: Game, habit: Habit) -> List<Order> {
  spec before = old year
  claim identical(by_hand(before, result), some(year))
  claim every order in result { order.repair is :fill(_) }
  claim if habit == :patient {
    fills_only_two_or_more(before, result) and touches_only_two_or_more(before, year)
  }

  claim year.weekly_seconds == before.weekly_seconds and identical(year.town, before.town)

  var given = List<Order>()
  for _ in Crew.all {
    invariant identical(by_hand(before, given), some(year))

    if year.free_crew() is none { break }
    fill = next_fill(year, habit) else break
    _ = year.order(fill.street, fill.repair) catch _ {
      panic("a street that has a pothole has no work on it")
    }

    given.push(fill)
  }

  given
}

// Whether no street has more patches or potholes than it had.
spec fn adds_no_patch_or_pothole(before: Game, after: Game) -> Bool {
  after.roads.size == before.roads.size and every street in 0..before.roads.size {
    after.roads[street].holes <= before.roads[street].holes
      and after.roads[street].patches.size <= before.roads[street].patches.size
  }
}

// Whether every street that had fewer than two potholes is as it was.
spec fn touches_only_two_or_more(before: Game, after: Game) -> Bool {
  after.roads.size == before.roads.size and every street in 0..before.roads.size {
    before.roads[street].holes >= 2 or identical(after.roads[street], before.roads[street])
  }
}

proof fn orders_add_up(start: Game, first: [Order], middle: Game, second: [Order]) {
  require identical(by_hand(start, first), some(middle))
  claim identical(by_hand(start, first + second), by_hand(middle, second))

  if not second.is_empty() {
    orders_add_up(start, first, middle, second[..second.size - 1])
  }
}

// Takes both steps and passes the week. Returns the orders that were given.
pub fn run_week(edit year: Game, habit: Habit) -> ignorable List<Order> {
  spec before = old year
  claim fails == before.is_over()
  claim if fails { identical(year, before) } else { year.week() == before.week() + 1 }
  claim fails or lays_only_what_is_planned(before, result)
  claim if habit == :patient and succeeds { fills_only_two_or_more(before, result) }
  claim if habit == :patient { leaves_lone_potholes(before, year) }

  // The player could have given the same orders and pressed Next week, to the same effect.
  claim fails or by_hand(before, result) is not none
  claim if succeeds and by_hand(before, result) is some(ordered) {
    if after_next_week(ordered) returns next {
      next is some(passed) and year.differs_only_in_news(passed)
    }
  }

  if year.is_over() { fail Refusal.year_is_over }
  mosaics = begin_planned_mosaics(edit year)
  spec middle = year
  fills = fill_worst_streets(edit year, habit)
  proof orders_add_up(before, mosaics, middle, fills)
  given = mosaics + fills
  year.pass_week(foreman_began: given.map(order => order.street))
  given
}

pub fn run_season(edit year: Game, habit: Habit) {
  spec before = old year
  claim fails == before.is_over()
  claim if fails { identical(year, before) } else { year.week() == (before.week() / 13 + 1) * 13 }
  claim if habit == :patient { identical(ending(year), ending(before)) }

  // A season is nothing but the foreman's weeks, one after another.
  claim identical(year, after_weeks(before, habit, year.week() - before.week()))

  run_week(edit year, habit)
  while year.week() % weeks_in_season != 0 {
    // The lemma adds each week to those that have been run.
    invariant identical(year, after_weeks(before, habit, year.week() - before.week()))

    proof one_more_week(before, habit, year.week() - before.week())
    run_week(edit year, habit)
  }
}

// The score that the year would end on, if the foreman ran all the rest.
pub fn projection(take year: Game, benchmark: Benchmark) -> Score {
  spec before = old year
  claim result == benchmark.score(ending(before).weekly_seconds)

  while not year.is_over() {
    invariant identical(ending(year), ending(before))

    run_week(edit year, :patient) catch _ { panic("the year isn't over") }
  }

  benchmark.score(year.weekly_seconds)
}
