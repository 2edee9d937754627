// How the year went.
import ../figures
import ../new_town
import ../play
import ../rules/kiln { Glaze, count_of }
import ../rules/score { Rank, Score }

fn verdict(tally: Score) -> Text {
  if tally.lost == tally.lost_if_neglected {
    return "Drivers lost as much time as they would have with no repairs."
  }

  percent = tally.percent_saved().abs()
  amount = if percent == 0 { "slightly" } else { "{percent}%" }
  direction = if tally.lost < tally.lost_if_neglected { "less" } else { "more" }
  "Drivers lost {amount} {direction} time than they would have with no repairs."
}

expect verdict(Score { lost: 103, lost_if_neglected: 100 }).starts_with("Drivers lost 3% more time")

pub view Report() {
  live rank = figures.tally.rank()
  live laid = play.year.kiln.laid

  <section class="panel stack" aria-label="The year's report">
    <div class="award">
      <p class="muted">"{play.town.name} names you"</p>
      <h2>{@rank.label}</h2>
      <div class="medals" role="img" aria-label="Rank {Int(@rank) + 1} of {Rank.all.size}">
        for index in 0..Rank.all.size {
          <span class="glaze-{Glaze.all[index].name}" class.is-won={index <= Int(@rank)}></span>
        }
      </div>
    </div>
    <p class="verdict">{verdict(figures.tally)}</p>
    if Rank.all.get(Int(@rank) + 1) is some(next) {
      <p class="muted goal">"Save them {next.least_percent}% to be named {next.label}."</p>
    }
    <dl class="figures">
      <div>
        <dt>"Mosaic streets"</dt>
        <dd>"{play.year.roads.count(road => road.surface() == :mosaic)}"</dd>
      </div>
      <div><dt>"Tiles laid"</dt><dd>{@laid.size.with_commas()}</dd></div>
      <div><dt>"Potholes left"</dt><dd>"{play.year.hole_count()}"</dd></div>
    </dl>
    <div class="shares" role="group" aria-label="Tiles of each glaze">
      for glaze in Glaze.all.filter(it => @laid.has(it)) {
        share = "{count_of(@laid, glaze)} {glaze.name}"
        <span
          class="glaze-{glaze.name}"
          style.flex-grow="{count_of(@laid, glaze)}"
          role="img"
          tabindex="0"
          aria-label={share}
          data-tip={share}
        ></span>
      }
    </div>
    <button class="primary" on.click={new_town.ask()}>"Play another year"</button>
  </section>
}
