// Sentences that more than one part of the page uses.
import ./rules/game { Refusal }

pub const unreadable_past =
  "Your past years couldn't be read. The next year that you replace will start a new list."

pub fn refusal(reason: Refusal) -> Text {
  match reason {
    :year_is_over => "The year is over."
    :already_begun => "There's already work on this street."
    :nothing_to_mend => "There are no potholes here to mend."
    :cuts_off(buildings) =>
      "Refused: closing it would cut off {buildings.with_noun("building", "buildings")}."
    :no_crew => "Both crews are busy this week."
    :short_of(glaze) => "Not enough {glaze.name} tiles. Try another glaze."
  }
}
