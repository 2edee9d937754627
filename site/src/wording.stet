// Sentences that more than one part of the page uses.
import ./rules/game { Refusal }
import ./rules/plan { PlanRefusal }

pub const unreadable_past =
  "Your past years couldn't be read. The next year that you replace will start a new list."

pub fn refusal(reason: Refusal) -> Text {
  match reason {
    :year_is_over => "The year is over."
    :already_begun => "There's already work on this street."
    :nothing_to_mend => "There are no potholes here to mend."
    :cuts_off(buildings) =>
      "Refused: closing it would cut off {buildings.with_noun("building", "buildings")}."
    :no_crew => "Both crews are busy this week."
    :short_of(glaze) => "Not enough {glaze.name} tiles. Try another glaze."
  }
}

pub fn plan_refusal(reason: PlanRefusal) -> Text {
  match reason {
    :year_is_over => refusal(:year_is_over)
    :has_mosaic => "This street can't be planned, since it has a mosaic."
    :already_planned => "This street is already planned."
    :cuts_off(buildings) => "Planning is refused: closing it would cut off {buildings.with_noun("building", "buildings")}, even with every other street open."
    :full => "The plan already has eight mosaics."
    :not_planned => "This street isn't planned."
    :already_first => "This street is already first in the plan."
  }
}
