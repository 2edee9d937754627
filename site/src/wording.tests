test "each refusal has its sentence, and its phrase for a row of the plan" {
  (reason, sentence, phrase) = each<(Refusal, Str, Str)>(
    (:year_is_over, "The year is over.", "the year is over"),
    (:already_begun, "There's already work on this street.", "there's already work on this street"),
    (:nothing_to_mend, "There are no potholes here to mend.", "there are no potholes here to mend"),
    (
      :cuts_off(2),
      "Refused: closing it would cut off 2 buildings.",
      "closing it would cut off 2 buildings",
    ),
    (:no_crew, "Both crews are busy this week.", "both crews are busy this week"),
    (:short_of(:plum), "Not enough plum tiles. Try another glaze.", "not enough plum tiles"),
  )
  expect refusal(reason) == sentence and obstacle(reason) == phrase
}
