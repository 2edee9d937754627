import ./designs { Design }
import ./kiln { Glaze }
import ./samples { car, hamlet }

test "lost time is measured against smooth streets" {
  // One pothole costs each of three cars 20 seconds.
  measure = benchmark(Game(hamlet([car, car, car]), [1000, 0, 0, 0]))
  expect measure.smooth_seconds == 60 and measure.neglected[..2] == [1, 1]
  score = measure.score([120, 60, 60, 60])
  expect score == Score { lost: 1, lost_if_neglected: 4 } and score.percent_saved() == 75
}

expect Score { lost: 0, lost_if_neglected: 0 }.rank() == :spectator
expect Score { lost: 130, lost_if_neglected: 100 }.rank() == :spectator
expect Score { lost: 81, lost_if_neglected: 100 }.rank() == :spectator
expect Score { lost: 80, lost_if_neglected: 100 }.rank() == :apprentice

test "each rank starts at its own percentage" {
  (percent, below, earned) = each(
    (20, "Pothole Spectator", "Apprentice Patcher"),
    (45, "Apprentice Patcher", "Tile Setter"),
    (63, "Tile Setter", "Street Artisan"),
    (70, "Street Artisan", "Master Mosaicist"),
  )
  lost = 1000 - 10 * percent
  expect Score { lost, lost_if_neglected: 1000 }.rank().label == earned
  expect Score { lost: lost + 1, lost_if_neglected: 1000 }.rank().label == below
}

test "a week's lost time is rounded to the nearest minute, and is never a gain" {
  measure = Benchmark { smooth_seconds: 600, neglected: [] }
  expect [0, 600, 629, 630, 689, 690].map(it => measure.minutes_lost(it)) == [0, 0, 0, 1, 1, 2]
}

test "a score covers just the weeks that have finished" {
  measure = Benchmark { smooth_seconds: 600, neglected: [2, 3, 50] }
  expect measure.score([]) == Score { lost: 0, lost_if_neglected: 0 }
  expect measure.score([660, 900]) == Score { lost: 6, lost_if_neglected: 5 }
  expect measure.score([660, 900]).percent_saved() == -20
}

// Plays a year by mending the worst streets each week. Until `last_mosaic_week`, it lays a mosaic
// wherever a week's traffic does at least `least_wear`.
fn percent_saved_by(seed: town.Seed, least_wear: Int, last_mosaic_week: Int) -> Int {
  var year = game.start(seed)
  measure = benchmark(year)
  while not year.is_over() {
    loads = year.traffic().loads
    streets = List.filled_by(loads.size, street => Size(street))
    for street in streets.sorted_by(
      it => -Int(year.roads[it].holes * (loads[it].cars + loads[it].trucks + 1))
    ) {
      if year.free_crew() is none { break }
      [ground, accent, ..] =
        Glaze.all.sorted_by(glaze => -year.kiln.stock(glaze)) else panic("too few glazes")
      mosaic = road.Repair.mosaic(Design { pattern: :checks, ground, accent })
      is_busy = loads[street].wear(year.town.layout.streets[street].kind) >= least_wear
      wants_mosaic =
        is_busy and year.week() < last_mosaic_week and year.refusal(street, mosaic) is none
      _ = year.order(street, if wants_mosaic { mosaic } else { :fill(ground) }) catch _ { continue }
    }

    year.pass_week()
  }

  measure.score(year.weekly_seconds).percent_saved()
}

test "early mosaics on busy streets beat fills alone, and beat mosaics everywhere" {
  set_time_limit(120s)
  mixed = percent_saved_by(1, 60, 20)
  expect mixed > percent_saved_by(1, 0, 0)
  expect mixed > percent_saved_by(1, 0, 52)
}
