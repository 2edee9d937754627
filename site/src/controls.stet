// The date, the weather, and the buttons that move the year along.
import icons { Icon }
import ./figures
import ./play
import ./rules/weather { Weather, weeks_in_year }

pub view WeatherIcon(sky: Weather) {
  match sky {
    :fair => <Icon name={icons.sun}/>
    :rain => <Icon name={icons.cloud_drizzle}/>
    :downpour => <Icon name={icons.cloud_rain_wind}/>
    :frost => <Icon name={icons.snowflake}/>
    :thaw => <Icon name={icons.droplets}/>
  }
}

pub view Controls() {
  <div class="controls">
    if play.year.is_over() {
      // Undo stays away from where "Next week" was, or one click too many would take back the
      // ending.
      <UndoAndRedo/>
      <p class="today date">"The year is over"</p>
    } else {
      <span class="sky"><WeatherIcon sky={figures.sky}/></span>
      <div class="today" role="status">
        <p class="date">"Week {play.year.week() + 1} of {weeks_in_year}"</p>
        <p class="outlook">"{figures.season.label} · {figures.sky.label}"</p>
      </div>
      <UndoAndRedo/>
      <button class="primary" on.click={play.make(:pass_week)}>
        "Next week"<Icon name={icons.arrow_right}/>
      </button>
    }
  </div>
}

view UndoAndRedo() {
  <button
    class="icon"
    aria-label="Undo"
    data-tip="Take back the last move"
    disabled={not play.can_undo}
    on.click={play.undo()}
  >
    <Icon name={icons.undo_2}/>
  </button>
  <button
    class="icon"
    aria-label="Redo"
    data-tip="Make the move that was last taken back"
    disabled={not play.can_redo}
    on.click={play.redo()}
  >
    <Icon name={icons.redo_2}/>
  </button>
}
