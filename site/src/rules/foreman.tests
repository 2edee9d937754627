import random
import ./designs { Design }
import ./news { Headline }
import ./plan { Planned }
import ./samples { car, end_street, hamlet, high_avenue, ivy_lane, pear_lane, street_named }
import ./town { Seed }

const chevrons = Design { pattern: :chevrons, ground: :cobalt, accent: :saffron }

fn all_of(glaze: Glaze) -> Design { Design { ..chevrons, ground: glaze, accent: glaze } }

fn planned(year: Game) -> List<Text> {
  year.plan.rows.map(row => year.town.layout.streets[row.street].name)
}

fn stocks(year: Game) -> List<Int> { Glaze.all.map(glaze => year.kiln.stock(glaze)) }

test "a mosaic that's short of tiles waits, while the next goes ahead and no fill uses its glaze" {
  habit = each(Habit.eager, Habit.patient)
  var year = game.start(42)
  (honey, pear) = (street_named("Honey Avenue", seed: 42), street_named("Pear Lane", seed: 42))
  year.add_to_plan(honey, all_of(:cobalt))
  year.add_to_plan(pear, Design { ..chevrons, ground: :teal, accent: :coral })
  run_season(edit year, habit)
  expect year.roads[pear].surface() == :mosaic
  expect planned(year) == ["Honey Avenue"] and year.kiln.stock(:cobalt) == 180
  run_week(edit year, habit)
  expect not year.roads[honey].is_open() and year.kiln.stock(:cobalt) == 85
}

test "the crews rest rather than use tiles that the plan needs" {
  (habit, fills) = each((Habit.eager, 19), (Habit.patient, 10))
  var year = game.start(1)
  names: List<Text> = [
    "Honey Avenue", "Ferry Bridge", "Goose Avenue", "Hazel Bridge", "Candle Avenue",
  ]
  for index, name in names {
    year.add_to_plan(street_named(name), all_of(Glaze.all[index]))
  }

  var by_weeks = copy year, weeks = List<List<Order>>()
  for _ in 0..13 { weeks.push(run_week(edit by_weeks, habit)) }
  run_season(edit year, habit)
  expect year == by_weeks
    and planned(year) == names
    and stocks(year) == [180, 180, 180, 180, 180, 92]
  expect weeks.flat_map(it => it).map(order => order.repair)
    == List.filled(fills, Repair.fill(:ivory))
  expect weeks.find_last_where(orders => not orders.is_empty()) == 9
}

test "a season ends with the one that it began in, and a finished year takes no more" {
  habit = each(Habit.eager, Habit.patient)
  var year = Game(hamlet([car]), [0; 4])
  (passed, reached) = each((0, 13), (1, 13), (12, 13), (13, 26), (38, 39), (51, 52))
  for _ in 0..passed { year.pass_week() }
  run_season(edit year, habit)
  expect year.week() == reached
  while not year.is_over() { run_season(edit year, habit) }
  finished = copy year
  expect run_week(edit year, habit) fails Refusal.year_is_over
  expect run_season(edit year, habit) fails Refusal.year_is_over
  expect year == finished
}

test "the news names only the foreman's own streets, and nothing if both crews rested" {
  habit = each(Habit.eager, Habit.patient)
  var year = Game(hamlet([car]), [1000, 0, 2000, 0])
  year.order(high_avenue, :fill(:plum))
  run_week(edit year, habit)
  expect year.headlines == [:opened(0), :foreman_began([ivy_lane])]
  run_week(edit year, habit)
  expect year.headlines == [:opened(0)]
}

test "a lone pothole is left, however busy its street, for two on a street that nobody uses" {
  // All the traffic takes High Avenue, which is the worst whenever it has a pothole.
  (holes, filled) = each<(List<Size>, List<Size>)>(
    ([0, 0, 0, 0], []),
    ([1, 1, 1, 1], []),
    ([1, 0, 0, 2], [end_street]),
    ([1, 2, 2, 2], [pear_lane, ivy_lane]),
    ([1, 2, 3, 6], [end_street, ivy_lane]),
    ([2, 1, 1, 6], [high_avenue, end_street]),
  )
  var year = Game(hamlet([car]), holes.map(count => count * 1000))
  expect run_week(edit year, :patient).map(order => order.street) == filled
}

test "a planned mosaic begins whether its street has no pothole, one or two" {
  var year = Game(hamlet([car]), [0, Size(each(0, 1000, 2000)), 0, 0])
  year.add_to_plan(pear_lane, chevrons)
  expect run_week(edit year, :patient) == [Order { street: pear_lane, repair: :mosaic(chevrons) }]
}

// The foreman's three steps, as README.md gives them, done by hand in a year that has no plan of
// its own. Returns the streets that work was begun on.
fn model_week(edit year: Game, edit wanted: List<Planned>, habit: Habit) -> List<Size> {
  var begun = List<Size>(), left = List<Planned>()
  for row in wanted {
    if year.refusal(row.street, :mosaic(row.design)) is none {
      year.order(row.street, :mosaic(row.design))
      begun.push(row.street)
    } else {
      left.push(row)
    }
  }

  wanted = left
  for _ in 0..2 - year.roads.count(road => road.crew() is not none) {
    var worst: Size? = none, most = (0, 0), to_spare = stocks(year)
    for street, load in year.traffic().loads {
      holes = Int(year.roads[street].holes)
      if habit == :patient and holes < 2 { continue }
      trouble = (holes * (load.cars + load.trucks), holes)
      if trouble > most { (worst, most) = (street, trouble) }
    }

    for row in wanted {
      for tile in row.design.tiles_for(year.town.layout.streets[row.street]) {
        to_spare[Int(tile)] -= 1
      }
    }

    var glaze = 0
    for other in 1..6 {
      if to_spare[other] > to_spare[glaze] { glaze = other }
    }

    if worst is some(street) and to_spare[glaze] >= 4 * year.roads[street].holes {
      year.order(street, :fill(Glaze.all[glaze]))
      begun.push(street)
    }
  }

  year.pass_week()
  begun
}

test "among the player's own moves, the foreman's weeks match the three steps done by hand" {
  set_time_limit(120s)
  seed = Seed(each(1..=30))
  habit = each(Habit.eager, Habit.patient)
  var rng = random.new(seed)
  var year = game.start(seed)
  var model = game.start(seed)
  var wanted = List<Planned>()
  while not year.is_over() {
    street = rng.below(year.roads.size)
    design = Design { ..chevrons, ground: Glaze.all[rng.below(6)], accent: Glaze.all[rng.below(6)] }
    match rng.below(10) {
      // Some towns get a full plan, and some get none.
      0..=3 => if rng.below(4) < seed % 5 and year.plan_refusal(street) is none {
        year.add_to_plan(street, design)
        wanted.push(Planned { street, design })
      }
      4 => {
        repair: Repair = if rng.below(4) == 0 { :mosaic(design) } else { :fill(design.ground) }
        _ = year.order(street, repair) catch _ { continue }
        model.order(street, repair)
        if repair is :mosaic(_) { wanted.retain(row => row.street != street) }
      }
      5 => {
        year.pass_week()
        model.pass_week()
      }
      else => {
        run_week(edit year, habit)
        begun = model_week(edit model, edit wanted, habit)
        extra: List<Headline> = if begun.is_empty() { [] } else { [:foreman_began(begun)] }
        expect year.headlines == model.headlines + extra
      }
    }

    expect year.roads == model.roads and year.kiln == model.kiln
    expect year.weekly_seconds == model.weekly_seconds and year.plan.rows == wanted
  }
}

test "however the rest is left to the foreman, the year ends on the projection" {
  set_time_limit(120s)
  seed = Seed(each(1..=10))
  benchmark = score.benchmark(game.start(seed))
  var rng = random.new(seed), year = game.start(seed)
  for _ in 0..seed * 3 {
    year.add_to_plan(rng.below(year.roads.size), all_of(Glaze.all[rng.below(3)])) catch _ {
      year.pass_week()
    }
  }

  promised = projection(year, benchmark)
  while not year.is_over() {
    if rng.below(4) == 0 { run_season(edit year, :patient) } else { run_week(edit year, :patient) }
  }

  expect benchmark.score(year.weekly_seconds) == promised
}
