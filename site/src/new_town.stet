// The dialog that starts another year.
import widgets/dialog { Dialog }
import ./play
import ./rules/town { Seed }
import ./year_change

var is_open = false
var seed: Seed? = none

pub fn ask() {
  @seed = Seed(Random.below(9999) + 1)
  @is_open = true
}

fn begin(chosen: Seed) {
  year_change.start(chosen)
  @is_open = false
}

pub view NewTownDialog() {
  if not @is_open { return }
  <Dialog aria-label="Start a new year" on.close={@is_open = false}>
    <form on.submit={begin(@seed else return)}>
      <h2>"Start a new year"</h2>
      if play.can_undo {
        <p>"Your year in {play.town.name} will be kept under Past years."</p>
      }
      <label>
        "Town number"
        <input
          aria-label="Town number"
          aria-describedby="town-hint"
          inputmode="numeric"
          value={edit @seed}
        />
        <small id="town-hint">
          "From 1 to 9999. A friend who plays the same number gets the same streets and weather."
        </small>
      </label>
      <footer>
        <button type="button" class="ghost" on.click={@is_open = false}>"Cancel"</button>
        <button type="button" on.click={begin(play.town.seed)}>"Replay this town"</button>
        <button class="primary" disabled={@seed is none}>"Start"</button>
      </footer>
    </form>
  </Dialog>
}
