import json
import ./game { Game }
import ./journal { Journal, Move }
import ./samples { car, hamlet, truck }

const checks = Design { pattern: :checks, ground: :teal, accent: :ivory }
const waves = Design { pattern: :waves, ground: :plum, accent: :coral }

fn streets_of(year: Game) -> List<Size> { year.plan.rows.map(row => row.street) }

test "rows are added at the end, moved up one place and removed, and nothing else changes" {
  untouched = Game(hamlet([car]), [1000; 4])
  var year = copy untouched
  for street in [2, 0, 1] {
    year.add_to_plan(street, if street == 1 { waves } else { checks })
  }

  year.move_up_plan(1)
  expect streets_of(year) == [2, 1, 0] and year.plan.rows[1].design == waves
  expect year.move_up_plan(2) fails PlanRefusal.already_first
  expect year.move_up_plan(3) fails PlanRefusal.not_planned
  expect year.remove_from_plan(3) fails PlanRefusal.not_planned
  year.remove_from_plan(1)
  expect streets_of(year) == [2, 0]
  for street in [2, 0] { year.remove_from_plan(street) }
  expect year == untouched
}

test "only a mosaic that's laid takes its street off the plan, whatever its design" {
  var year = Game(hamlet([car]), [1000; 4])
  for street in [0, 1, 2] { year.add_to_plan(street, checks) }
  year.order(0, :fill(:teal))
  year.order(1, :mosaic(waves))
  year.pass_week()
  expect year.order(2, :mosaic(checks)) fails game.Refusal.cuts_off(1)
  expect streets_of(year) == [0, 2] and year.roads[1].mosaic.has(:plum)
}

test "a street can be planned while a closure, a fill or a lack of crews would stop its mosaic" {
  var year = Game(hamlet([car]), [1000; 4])
  year.order(1, :mosaic(checks))
  year.order(0, :fill(:teal))
  for street in [0, 2] { expect year.plan_refusal(street) is none }

  // The house on the closed lane's corner isn't counted.
  expect year.plan_refusal(3) == :cuts_off(1)
}

test "a street that has a mosaic can't be planned, new or broken" {
  var year = Game(hamlet(List.filled(50, truck)), [0; 4])
  year.order(0, :mosaic(checks))
  expect year.plan_refusal(0) == :has_mosaic
  while year.roads[0].holes == 0 { year.pass_week() }
  expect year.refusal(0, :mosaic(waves)) is none and year.plan_refusal(0) == :has_mosaic
}

test "a full plan is the last reason given, and the year's end is the first" {
  var year = game.start(1)
  year.order(4, :mosaic(checks))
  for street in 0..20 {
    year.add_to_plan(street, checks) catch _ { continue }
  }

  (otter_lane, second) = (0, year.plan.rows[1].street)
  expect year.plan.rows.size == 8
  expect [4, second, otter_lane, 20].map(street => year.plan_refusal(street))
    == [:has_mosaic, :already_planned, :cuts_off(2), :full]
  while not year.is_over() { year.pass_week() }
  for street in [4, second, otter_lane, 20] { expect year.plan_refusal(street) == :year_is_over }
  expect year.move_up_plan(second) fails PlanRefusal.year_is_over
  expect year.remove_from_plan(second) fails PlanRefusal.year_is_over
}

test "a save is cut short at a change to the plan that isn't allowed" {
  mistake = each(
    Move.plan(999, checks),
    Move.plan(0, checks),
    Move.plan(4, waves),
    Move.move_up(4),
    Move.move_up(999),
    Move.unplan(5),
  )
  var record =
    json.decode<Journal>(json.encode(Journal { moves: [:plan(4, checks), mistake, :pass_week] }))
  expect record.replay().plan.rows == [Planned { street: 4, design: checks }]
  expect record.moves.size == 1
}
