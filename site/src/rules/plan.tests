import json
import ./game { Game }
import ./journal { Journal, Move }
import ./samples {
  car, end_street, hamlet, high_avenue, ivy_lane, no_such_street, pear_lane, street_named, truck,
}

const checks = Design { pattern: :checks, ground: :teal, accent: :ivory }
const waves = Design { pattern: :waves, ground: :plum, accent: :coral }

// These are in town 1.
const otter_lane = street_named("Otter Lane")
const clover_avenue = street_named("Clover Avenue")

fn streets_of(year: Game) -> List<Size> { year.plan.rows.map(row => row.street) }

test "rows are added at the end, moved up one place and removed, and nothing else changes" {
  untouched = Game(hamlet([car]), [1000; 4])
  var year = copy untouched
  for street in [ivy_lane, high_avenue, pear_lane] {
    year.add_to_plan(street, if street == pear_lane { waves } else { checks })
  }

  year.move_up_plan(pear_lane)
  expect streets_of(year) == [ivy_lane, pear_lane, high_avenue]
    and year.plan.rows[1].design == waves
  expect year.move_up_plan(ivy_lane) fails PlanRefusal.already_first
  expect year.move_up_plan(end_street) fails PlanRefusal.not_planned
  expect year.remove_from_plan(end_street) fails PlanRefusal.not_planned
  year.remove_from_plan(pear_lane)
  expect streets_of(year) == [ivy_lane, high_avenue]
  for street in [ivy_lane, high_avenue] { year.remove_from_plan(street) }
  expect year == untouched
}

test "only a mosaic that's laid takes its street off the plan, whatever its design" {
  var year = Game(hamlet([car]), [1000; 4])
  for street in [high_avenue, pear_lane, ivy_lane] { year.add_to_plan(street, checks) }
  year.order(high_avenue, :fill(:teal))
  year.order(pear_lane, :mosaic(waves))
  year.pass_week()
  expect year.order(ivy_lane, :mosaic(checks)) fails game.Refusal.cuts_off(1)
  expect streets_of(year) == [high_avenue, ivy_lane] and year.roads[pear_lane].mosaic.has(:plum)
}

test "a street can be planned while a closure, a fill or a lack of crews would stop its mosaic" {
  var year = Game(hamlet([car]), [1000; 4])
  year.order(pear_lane, :mosaic(checks))
  year.order(high_avenue, :fill(:teal))
  for street in [high_avenue, ivy_lane] { expect year.plan_refusal(street) is none }

  // The house on the closed lane's corner isn't counted.
  expect year.plan_refusal(end_street) == :cuts_off(1)
}

test "a street that has a mosaic can't be planned, new or broken" {
  var year = Game(hamlet(List.filled(50, truck)), [0; 4])
  year.order(high_avenue, :mosaic(checks))
  expect year.plan_refusal(high_avenue) == :has_mosaic
  while year.roads[high_avenue].holes == 0 { year.pass_week() }
  expect year.refusal(high_avenue, :mosaic(waves)) is none
    and year.plan_refusal(high_avenue) == :has_mosaic
}

test "a full plan is the last reason given, and the year's end is the first" {
  var year = game.start(1)
  year.order(clover_avenue, :mosaic(checks))
  for street in 0..20 {
    year.add_to_plan(street, checks) catch _ { continue }
  }

  (second, unplanned) = (year.plan.rows[1].street, street_named("Dove Lane"))
  expect year.plan.rows.size == 8
  expect [clover_avenue, second, otter_lane, unplanned].map(street => year.plan_refusal(street))
    == [:has_mosaic, :already_planned, :cuts_off(2), :full]
  while not year.is_over() { year.pass_week() }
  for street in [clover_avenue, second, otter_lane, unplanned] {
    expect year.plan_refusal(street) == :year_is_over
  }

  expect year.move_up_plan(second) fails PlanRefusal.year_is_over
  expect year.remove_from_plan(second) fails PlanRefusal.year_is_over
}

test "a save is cut short at a change to the plan that isn't allowed" {
  mistake = each(
    Move.plan(no_such_street, checks),
    Move.plan(otter_lane, checks),
    Move.plan(clover_avenue, waves),
    Move.move_up(clover_avenue),
    Move.move_up(no_such_street),
    Move.unplan(street_named("Damson Lane")),
  )
  var journal = json.decode<Journal>(json.encode(Journal {
    moves: [:plan(clover_avenue, checks), mistake, :pass_week],
  }))

  expect journal.replay().plan.rows == [Planned { street: clover_avenue, design: checks }]
  expect journal.moves.size == 1
}
