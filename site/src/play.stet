// The year that's being played, and the ways in which the page can change it.
import widgets/toasts
import ./rules/game
import ./rules/road { Repair }
import ./rules/score
import ./rules/town { Seed }
import ./rules/weather
import ./wording

pub var year = game.start(1)
pub var benchmark = score.benchmark(game.start(1))
pub var selected: Size? = none

pub live town = @year.town
pub live season = weather.season_of(@year.week())
pub live streets = @town.layout.streets
pub live traffic = @year.traffic()
pub live tally = @benchmark.score(@year.weekly_seconds)

// The sky clears when the year is over.
pub live sky = @year.forecast.get(@year.week()) else weather.Weather.fair

pub fn select(street: Size) { @selected = street }

pub fn pass_week() {
  @year.pass_week() catch _ { return }
  if @year.is_over() { @selected = none }
}

pub fn order(street: Size, repair: Repair) {
  _ = @year.order(street, repair) catch reason {
    toasts.show(wording.refusal(reason), kind: :warning)
  }
}

pub fn start(seed: Seed) {
  @year = game.start(seed)
  @benchmark = score.benchmark(@year)
  @selected = none
}
