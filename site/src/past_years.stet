// The list of years that were replaced, from which any can be opened again.
import ./rules/journal { Journal }
import ./rules/past { Progress, most_years }
import ./rules/weather { weeks_in_year }
import ./saves
import ./titled_dialog { TitledDialog }
import ./wording
import ./year_change

pub view PastYears(on.close) {
  fn open(journal: Journal) {
    year_change.open(journal)
    on.close()
  }

  <TitledDialog class="past" heading="Past years" on.close={on.close()}>
    <p class="muted">
      "The list holds {most_years} years. One more pushes out the one that was replaced longest ago."
    </p>
    if saves.is_past_unreadable {
      <p class="alert warning">{wording.unreadable_past}</p>
    } else if saves.past.years.is_empty() {
      <p class="empty">
        "When you start another year, the one that you were playing is kept here, so that you can come back to it."
      </p>
    } else {
      <ul class="list">
        for year in saves.past.years key year.journal {
          <li>
            <button class="plain" on.click={open(year.journal)}>
              <b>"{year.town_name}, town no. {year.journal.seed}"</b>
              " "
              <span class="muted">{describe(year.progress)}</span>
            </button>
          </li>
        }
      </ul>
    }
  </TitledDialog>
}

fn describe(progress: Progress) -> Text {
  match progress {
    :in_week(week) => "Week {week} of {weeks_in_year}"
    :finished(rank, percent_saved) => "{rank.label}, {percent_saved}% saved"
  }
}
