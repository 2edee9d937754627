// The year that's being played, and the ways in which the page can change it.
import widgets/toasts
import ./rules/game
import ./rules/road { Repair }
import ./rules/weather
import ./wording

pub var year = game.start(1)
pub var selected: Size? = none

pub live town = @year.town
pub live season = weather.season_of(@year.week())
pub live streets = @town.layout.streets
pub live traffic = @year.traffic()

// The sky clears when the year is over.
pub live sky = @year.forecast.get(@year.week()) else weather.Weather.fair

pub fn select(street: Size) { @selected = street }

pub fn pass_week() {
  @year.pass_week() catch _ { return }
}

pub fn order(street: Size, repair: Repair) {
  _ = @year.order(street, repair) catch reason {
    toasts.show(wording.refusal(reason), kind: :warning)
  }
}
