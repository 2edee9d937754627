// The year that's being played, and the ways in which the page can change it.
import ./rules/game
import ./rules/weather

pub var year = game.start(1)

pub live town = @year.town
pub live season = weather.season_of(@year.week())
