// What the page works out from the year that's being played.
import ./play
import ./rules/game
import ./rules/score
import ./rules/survey
import ./rules/weather { Weather }

pub live traffic = play.year.traffic()
pub live ranking = survey.worst_first(play.year)
pub live season = weather.season_of(play.year.week())

// The sky clears when the year is over.
pub live sky = play.year.forecast.get(play.year.week()) else Weather.fair

// The benchmark plays a whole year, so it follows only the seed.
live seed = play.town.seed
pub live benchmark = score.benchmark(game.start(@seed))
pub live tally = @benchmark.score(play.year.weekly_seconds)
