// The foreman, who lays the plan's mosaics and fills the worst potholes. Saved years are played
// again through these rules, so no choice that they make may ever change.
import ./game { Game, Refusal }
import ./kiln { Glaze, count_of }
import ./road { Crew, Repair }
import ./score { Benchmark, Score }
import ./survey
import ./weather { weeks_in_season }

pub data Order { street: Size, repair: Repair }

// A glaze's stock, less what the plan still needs of it.
fn spare(year: Game, glaze: Glaze) -> Int {
  year.kiln.stock(glaze)
    - year.plan.rows.sum(row => count_of(year.tiles_for(row.street, :mosaic(row.design)), glaze))
}

// The fill that a free crew is given, or none if it rests.
fn next_fill(year: Game) -> Order? {
  street = try survey.worst_street(survey.worst_first(year))
  glaze = Glaze.all.max_by(it => spare(year, it)) else panic("there are six glazes")
  if spare(year, glaze) < year.tiles_for(street, :fill(glaze)).size { return none }
  Order { street, repair: :fill(glaze) }
}

fn give_orders(edit year: Game) -> List<Order> {
  var given = List<Order>()
  for row in copy year.plan.rows {
    _ = year.order(row.street, :mosaic(row.design)) catch _ { continue }
    given.push(Order { street: row.street, repair: :mosaic(row.design) })
  }

  for _ in Crew.all {
    if year.free_crew() is none { break }
    fill = next_fill(year) else break
    _ = year.order(fill.street, fill.repair) catch _ {
      panic("a street that has a pothole has no work on it")
    }

    given.push(fill)
  }

  given
}

// Returns the orders that were given.
pub fn run_week(edit year: Game) -> ignorable List<Order> {
  if year.is_over() { fail Refusal.year_is_over }
  given = give_orders(edit year)
  year.pass_week(foreman_began: given.map(order => order.street))
  given
}

pub fn run_season(edit year: Game) {
  run_week(edit year)
  while year.week() % weeks_in_season != 0 { run_week(edit year) }
}

// The score that the year would end on, if the foreman ran all the rest.
pub fn projection(take year: Game, benchmark: Benchmark) -> Score {
  while not year.is_over() {
    run_week(edit year) catch _ { panic("the year isn't over") }
  }

  benchmark.score(year.weekly_seconds)
}
