// Sentences that more than one part of the page uses.
import ./rules/game { Refusal }
import ./rules/plan { PlanRefusal }

pub const unreadable_past =
  "Your past years couldn't be read. The next year that you replace will start a new list."

// What's in the way of an order, as a phrase to put in a sentence.
pub fn obstacle(reason: Refusal) -> Text {
  match reason {
    :year_is_over => "the year is over"
    :already_begun => "there's already work on this street"
    :nothing_to_mend => "there are no potholes here to mend"
    :cuts_off(buildings) =>
      "closing it would cut off {buildings.with_noun("building", "buildings")}"
    :no_crew => "both crews are busy this week"
    :short_of(glaze) => "not enough {glaze.name} tiles"
  }
}

pub fn refusal(reason: Refusal) -> Text {
  phrase = obstacle(reason)
  sentence = "{phrase[..1].upper_ascii()}{phrase[1..]}."
  match reason {
    :cuts_off(_) => "Refused: {phrase}."
    :short_of(_) => "{sentence} Try another glaze."
    :year_is_over | :already_begun | :nothing_to_mend | :no_crew => sentence
  }
}

pub fn plan_refusal(reason: PlanRefusal) -> Text {
  match reason {
    :year_is_over => refusal(:year_is_over)
    :has_mosaic => "This street can't be planned, since it has a mosaic."
    :already_planned => "This street is already planned."
    :cuts_off(buildings) =>
      "Planning is refused: {obstacle(:cuts_off(buildings))}, even with every other street open."
    :full => "The plan already has eight mosaics."
    :not_planned => "This street isn't planned."
    :already_first => "This street is already first in the plan."
  }
}
