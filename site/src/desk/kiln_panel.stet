// The stock of tiles, which is also where the next repair's look is chosen.
import ../map/tiles { Tiles }
import ../play
import ../rules/designs { Design, Pattern }
import ../rules/kiln { Glaze, firing_size }
import ../rules/weather { weeks_in_season, weeks_in_year }
import ./brush

fn next_firing(week: Int) -> Text {
  wait = weeks_in_season - week % weeks_in_season
  if week + wait >= weeks_in_year { return "No more firings this year" }
  "{firing_size} more of each in {wait.with_noun("week", "weeks")}"
}

expect next_firing(38) == "90 more of each in 1 week"
expect next_firing(39) == "No more firings this year"

pub view KilnPanel() {
  <section class="panel" aria-label="Kiln">
    <div class="heading">
      <h3>"Tiles in the kiln"</h3>
      <span class="firing">{next_firing(play.year.week())}</span>
    </div>
    <div class="choices" role="group" aria-label="Main glaze">
      <span>"Main"</span>
      for glaze in Glaze.all {
        stock = play.year.kiln.stock(glaze)
        <button
          class="plain swatch stock glaze-{glaze.name}"
          aria-label="{glaze.label}, {stock} left"
          aria-pressed={brush.design.ground == glaze}
          data-tip={glaze.label}
          on.click={brush.set_ground(glaze)}
        >
          "{stock}"
        </button>
      }
    </div>
    <div class="choices" role="group" aria-label="Accent glaze">
      <span>"Accent"</span>
      for glaze in Glaze.all {
        <button
          class="plain swatch glaze-{glaze.name}"
          aria-label="{glaze.label} accent"
          aria-pressed={brush.design.accent == glaze}
          on.click={brush.set_accent(glaze)}
        ></button>
      }
    </div>
    <div class="choices" role="group" aria-label="Pattern">
      <span>"Pattern"</span>
      for pattern in Pattern.all {
        <button
          class="plain"
          aria-label={pattern.label}
          aria-pressed={brush.design.pattern == pattern}
          data-tip={pattern.label}
          on.click={brush.set_pattern(pattern)}
        >
          <svg viewBox="-24.7 -15.7 49.4 31.4" aria-hidden="true">
            <Tiles glazes={Design { ..brush.design, pattern }.tiles(8, 5)} width={5}/>
          </svg>
        </button>
      }
    </div>
  </section>
}
