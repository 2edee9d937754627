// The buttons that hand the work to the foreman, and how the year would then end. They're under the
// map, where no plan moves them.
import ./keys
import ./play
import ./projection

pub view ForemanBar() {
  <section class="panel" aria-label="The foreman" on.keydown={keys.ignore_held_enter(event)}>
    <div class="projection">
      <p class="muted">"Projection, if left to the foreman"</p>
      <p class="figures">
        if projection.as_it_stands is some(ending) {
          <b>"{ending.lost.with_commas()} min"</b>
          " lost, "
          <b>"{ending.percent_saved()}%"</b>
          " saved"
        } else {
          "Working it out…"
        }
      </p>
    </div>
    <div class="buttons">
      <button on.click={play.make(:patient_week)}>"Leave this week to the foreman"</button>
      <button on.click={play.make(:patient_season)}>"Leave the season to the foreman"</button>
    </div>
  </section>
}
