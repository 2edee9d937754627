// The street that the player has chosen.
import ./figures
import ./notices
import ./rules/survey

pub var street: Size? = none

// The map moves to the chosen street whenever this goes up, even if it's the same street again.
pub var requests_to_show = 0

pub fn choose(chosen: Size) {
  @street = chosen
  @requests_to_show += 1
}

// This leaves the map where it is, under the player's finger.
pub fn choose_on_map(chosen: Size) { @street = chosen }

pub fn choose_worst() {
  if survey.worst_street(figures.ranking) is some(worst) {
    choose(worst)
  } else {
    notices.show_once("There isn't a pothole in town.", :success)
  }
}

pub fn clear() { @street = none }
