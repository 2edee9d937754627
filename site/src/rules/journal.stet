// A year is saved as its town's number and the moves that were made. Loading plays them again, so
// even a journal that was edited by hand can't get round a rule.
import json { Json }
import ./designs { Design }
import ./foreman
import ./game { Game }
import ./road { Repair }
import ./town { Seed }

pub type Move =
  | order(street: Size, repair: Repair)
  | pass_week
  | plan(street: Size, design: Design)
  | move_up(street: Size)
  | unplan(street: Size)
  // The foreman's buttons make the patient moves. The eager ones come only from older saves.
  | eager_week
  | eager_season
  | patient_week
  | patient_season

// The eager moves were saved when they were the foreman's only ones.
pub Move is Json {
  eager_week as "foreman_week"
  eager_season as "foreman_season"
}

pub fn Move.street(self) -> Size? {
  match self {
    :order(street, _) | :plan(street, _) | :move_up(street) | :unplan(street) => street
    :pass_week | :eager_week | :eager_season | :patient_week | :patient_season => none
  }
}

pub data Journal { seed: Seed = 1, moves: List<Move> = [] }
pub Journal is Json

spec fn is_allowed(year: Game, move: Move) -> Bool {
  match move {
    :order(street, repair) => year.allows(street, repair)
    :pass_week | :eager_week | :eager_season | :patient_week | :patient_season => not year.is_over()
    :plan(street, _) => year.plan_refusal(street) is none
    :move_up(street) => year.has_planned(street) and year.plan.rows.first()?.street != street
    :unplan(street) => year.has_planned(street)
  }
}

pub fn apply(edit year: Game, move: Move) {
  claim if fails { identical(year, old year) }
  claim succeeds == is_allowed(old year, move)

  // The projection is exact, since neither of the foreman's buttons changes where the year ends.
  claim if move is :patient_week | :patient_season {
    identical(foreman.ending(year), foreman.ending(old year))
  }

  // Both buttons run nothing but patient weeks, in which no lone pothole is filled.
  claim if move is :patient_week { foreman.leaves_lone_potholes(old year, year) }
  claim if move is :patient_week | :patient_season {
    identical(year, foreman.after_weeks(old year, :patient, year.week() - (old year).week()))
  }

  match move {
    :order(street, repair) => _ = year.order(street, repair)
    :pass_week => year.pass_week()
    :plan(street, design) => year.add_to_plan(street, design)
    :move_up(street) => year.move_up_plan(street)
    :unplan(street) => year.remove_from_plan(street)
    :eager_week => foreman.run_week(edit year, :eager)
    :eager_season => foreman.run_season(edit year, :eager)
    :patient_week => foreman.run_week(edit year, :patient)
    :patient_season => foreman.run_season(edit year, :patient)
  }
}

// The year that these moves lead to, or none if one of them isn't allowed.
pub spec fn outcome(seed: Seed, moves: [Move]) -> Game? {
  last = moves.last() else return opening(seed)
  after(try outcome(seed, moves[..moves.size - 1]), last)
}

// These two are for the claims. They're ordinary functions, since a spec function can't panic.
fn opening(seed: Seed) -> Game? { game.start(seed) }

fn after(take year: Game, move: Move) -> Game? {
  if move.street() is some(street) and street >= year.roads.size { return none }
  apply(edit year, move) catch _ { return none }
  year
}

proof fn earlier_moves_are_allowed(seed: Seed, moves: [Move], count: Int) {
  require 0 <= count <= moves.size
  claim outcome(seed, moves) is none or outcome(seed, moves[..count]) is not none

  if count < moves.size {
    earlier_moves_are_allowed(seed, moves[..moves.size - 1], count)
  }
}

// How many weeks have passed once these moves have been made.
spec fn weeks_after(moves: [Move]) -> Int {
  last = moves.last() else return 0
  earlier = weeks_after(moves[..moves.size - 1])
  match last {
    :pass_week | :eager_week | :patient_week => earlier + 1
    :eager_season | :patient_season => (earlier / 13 + 1) * 13
    :order(_, _) | :plan(_, _) | :move_up(_) | :unplan(_) => earlier
  }
}

// If a move isn't allowed, this drops it and those after it.
pub fn Journal.replay(edit self) -> Game {
  claim @seed == old @seed and result.town.seed == @seed
  claim result.town.has_trips_between_buildings()
  claim @moves.size <= (old @moves).size and @moves == (old @moves)[..@moves.size]
  claim identical(outcome(@seed, @moves), some(result))
  claim outcome(@seed, old @moves) is none or @moves == old @moves
  claim result.week() == weeks_after(@moves)

  // It stops early only at a move that really isn't allowed.
  claim if (old @moves).get(@moves.size) is some(move) {
    (move.street() is some(street) and street >= result.roads.size) or not is_allowed(result, move)
  }

  var year = game.start(@seed), allowed = 0
  for at, move in @moves {
    invariant allowed == at and identical(outcome(@seed, @moves[..at]), some(year))
    invariant year.week() == weeks_after(@moves[..at])

    proof earlier_moves_are_allowed(@seed, @moves, at + 1)
    if move.street() is some(street) and street >= year.roads.size { break }
    apply(edit year, move) catch _ { break }
    allowed += 1
  }

  @moves.truncate(allowed)
  year
}
