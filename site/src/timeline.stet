// The year at a glance: every week's weather, and the time that drivers have lost so far.
import ./figures
import ./play
import ./rules/weather { Season, Weather }

pub view Timeline() {
  live lost = play.year.weekly_seconds.map(seconds => figures.benchmark.minutes_lost(seconds))
  live neglected = figures.benchmark.neglected

  // The scale is at least an hour, so that a quiet first week doesn't fill the chart.
  live tallest = max(60, max(@lost.max() else 0, @neglected[..@lost.size].max() else 0))

  <section class="panel" aria-label="The year">
    <div class="legend">
      <span class="key lost">
        "Drivers have lost " <b>"{figures.tally.lost.with_commas()} min"</b>
      </span>
      <span class="key neglected">
        "With no repairs " <b>"{figures.tally.lost_if_neglected.with_commas()} min"</b>
      </span>
      for sky in Weather.all { <span class="key sky-{sky.name}">{sky.label}</span> }
    </div>
    <div class="weeks" role="group" aria-label="Each week's weather and lost minutes">
      for week, sky in play.year.forecast key week {
        detail = if week < @lost.size { ", {@lost[week]} min lost" } else { "" }
        summary = "Week {week + 1}: {sky.name}{detail}"
        <div
          class="week"
          class.is-now={week == play.year.week()}
          role="img"
          tabindex="0"
          aria-label={summary}
          data-tip={summary}
        >
          <div class="bars">
            if week < @lost.size {
              <span class="neglected" style.height="{100 * @neglected[week] / @tallest}%"></span>
              <span class="lost" style.height="{100 * @lost[week] / @tallest}%"></span>
            }
          </div>
          <span class="forecast sky-{sky.name}"></span>
        </div>
      }
    </div>
    <div class="seasons">
      for season in Season.all { <span>{season.label}</span> }
    </div>
  </section>
}
