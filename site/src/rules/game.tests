import ./designs { Design }
import ./samples { car, end_street, hamlet, high_avenue, ivy_lane, pear_lane, truck }

const checks = Repair.mosaic(Design { pattern: :checks, ground: :teal, accent: :ivory })
const all_teal = Repair.mosaic(Design { pattern: :checks, ground: :teal, accent: :teal })

test "a dead end can be filled, but not closed while anyone lives there" {
  var game = Game(hamlet([car], house_corners: [0, 3, 3]), [0, 0, 0, 2000])
  expect game.order(end_street, checks) fails Refusal.cuts_off(2)
  expect game.order(end_street, :fill(:coral)) == :ada
  expect game.kiln.stock(:coral) == kiln.firing_size - 8
  expect Game(hamlet([car], house_corners: [0, 1]), [0; 4]).refusal(end_street, checks) is none
}

test "a second closure is refused until the first has set, if together they'd strand a house" {
  var game = Game(hamlet([car]), [0; 4])
  game.order(pear_lane, checks)
  for _ in 0..3 {
    expect game.refusal(ivy_lane, checks) == :cuts_off(1)
    expect game.refusal(high_avenue, checks) == :cuts_off(3)
    game.pass_week()
  }

  expect game.refusal(ivy_lane, checks) is none
}

test "there are only two crews, and a street takes one job at a time" {
  var game = Game(hamlet([]), [1000; 4])
  expect game.order(high_avenue, checks) == :ada
  expect game.order(high_avenue, :fill(:plum)) fails Refusal.already_begun
  expect game.order(pear_lane, :fill(:plum)) == :bo
  expect game.order(ivy_lane, :fill(:plum)) fails Refusal.no_crew
  game.pass_week()
  expect game.order(pear_lane, :fill(:plum)) fails Refusal.nothing_to_mend
  expect game.order(ivy_lane, :fill(:plum)) == :bo
}

test "a mosaic can be laid again or filled once it has a pothole, and not before" {
  var game = Game(hamlet(List.filled(50, truck)), [0; 4])
  game.order(high_avenue, checks)
  for _ in 0..3 { game.pass_week() }
  for repair in [checks, Repair.fill(:plum)] {
    expect game.refusal(high_avenue, repair) == :nothing_to_mend
  }

  while game.roads[high_avenue].holes == 0 { game.pass_week() }
  expect game.refusal(high_avenue, :fill(:plum)) is none

  game.order(high_avenue, all_teal)
  expect game.roads[high_avenue].holes == 0
    and game.roads[high_avenue].mosaic == List.filled(45, Glaze.teal)
  expect game.kiln.laid.size == 90
}

test "a repair that the kiln can't pay for waits for the next season's firing" {
  var game = Game(hamlet([], house_corners: [0, 1]), [0; 4])
  game.order(high_avenue, all_teal)
  game.order(end_street, all_teal)
  expect game.kiln.stock(:teal) == 90 - 45 - 36
  for _ in 0..12 { game.pass_week() }
  expect game.order(pear_lane, all_teal) fails Refusal.short_of(:teal)
  game.pass_week()
  game.order(pear_lane, all_teal)
  expect game.kiln.stock(:teal) == 9 + 90 - 27
}

test "trucks that are sent down a lane break it, where as many cars wouldn't" {
  (driver, wear, holes) = each((truck, 2880, 2), (car, 72, 0))
  var game = Game(hamlet([driver, driver, driver]), [0; 4])
  game.order(high_avenue, checks)
  for _ in 0..3 { game.pass_week() }
  expect game.roads.map(it => it.traffic_wear) == [0, wear, wear, 0]
  expect game.roads[pear_lane].holes == holes
}

test "a week's trips down an avenue and a middling street wear each by its own rates" {
  drivers = [car, car, truck].map(driver => town.Driver { ..driver, to: 3 })
  var game = Game(hamlet(drivers), [0; 4])
  game.pass_week()
  expect game.roads.map(it => it.traffic_wear) == [3 + 3 + 18, 0, 0, 5 + 5 + 90]
  expect game.weekly_seconds == [3 * (20 + 27)]
}

test "the year ends after 52 weeks and four firings" {
  var game = Game(hamlet([car]), [0; 4])
  for _ in 0..52 { game.pass_week() }
  expect game.kiln.firings == 4
  expect game.pass_week() fails Refusal.year_is_over
  expect game.order(high_avenue, checks) fails Refusal.year_is_over
}

test "whatever is closed in a real town, every driver makes their trip" {
  var game = start(town.Seed(each(1..=3)))
  for week in 0..12 {
    for street in 0..game.roads.size {
      design = Design {
        pattern: :checks,
        ground: Glaze.all[street % 6],
        accent: Glaze.all[week % 6],
      }

      _ = game.order(street, :mosaic(design)) catch _ { continue }
    }

    expect game.traffic().trips.map(trip => trip.driver) == game.town.drivers
    game.pass_week()
  }

  expect game.roads.count(it => it.surface() == :mosaic) >= 4
}

test "a landmark can't be cut off, even where no house shares its corner" {
  var place = hamlet([truck], house_corners: [0])
  place.landmarks.push(town.Landmark { place: :mill, lot: Lot { ..place.houses[0], corner: 3 } })
  expect Game(place, [0; 4]).refusal(end_street, checks) == :cuts_off(1)
}

test "every town that a player can ask for starts, and is fit to play" {
  set_time_limit(5m)
  var unfit = List<Int>()
  for number in 1..=9999 {
    if not is_fit_to_play(start(town.Seed(number))) { unfit.push(number) }
  }

  expect unfit == []
}

fn is_fit_to_play(game: Game) -> Bool {
  streets = game.town.layout.streets
  game.town.houses.size >= 35
    and game.town.drivers.size == game.town.houses.size + 8
    and game.town.drivers.all(driver => driver.from != driver.to)
    and streets.count(street => street.is_bridge) == 3
    // The ledger tells streets apart by their names.
    and Set.of(streets.map(street => street.name)).size == streets.size
    // A street that had no room for tiles would get its mosaic for nothing.
    and streets.all(street => designs.columns_along(street) >= 10)
    and game.roads.count(it => it.holes > 0) == streets.size.ceil_div(6)
    and game.roads.all(it => it.holes <= 3)
}
