// The buttons that hand the work to the foreman. They're under the map, where no plan moves them.
import ./keys
import ./play

pub view ForemanBar() {
  <section class="panel" aria-label="The foreman" on.keydown={keys.ignore_held_enter(event)}>
    <div class="buttons">
      <button on.click={play.make(:foreman_week)}>"Leave this week to the foreman"</button>
      <button on.click={play.make(:foreman_season)}>"Leave the season to the foreman"</button>
    </div>
  </section>
}
