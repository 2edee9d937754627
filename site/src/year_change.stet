// Starting a new year or opening a past one, in place of the year that's being played.
import widgets/toasts
import ./figures
import ./play
import ./rules/journal { Journal }
import ./rules/past { PastYear }
import ./rules/town { Seed }
import ./saves

pub fn start(seed: Seed) {
  _ = saves.catch_up()
  change_to(Journal { seed })
}

// Opens a past year, unless another tab has taken it off the list.
pub fn open(record: Journal) {
  _ = saves.catch_up()
  if saves.past.has(record) { change_to(record) }
}

// Makes this the year being played, and puts the one that it replaces among the past years.
fn change_to(opened: Journal) {
  replaced = PastYear {
    record: play.history,
    town_name: play.town.name,
    progress: if play.year.is_over() {
      :finished(figures.tally.rank(), figures.tally.percent_saved())
    } else {
      :in_week(play.year.week() + 1)
    },
  }

  var past = copy saves.past
  past.exchange(replaced, opened)
  if not saves.save_change_of_year(opened, past) { return }
  play.resume(opened)

  // A damaged year keeps only the moves before the damage.
  if play.history != opened { saves.save(play.history) }
  if saves.past.has(replaced.record) { offer_back(replaced.record, replaced.town_name) }
}

// One press too many can replace a year. The offer is a short cut to its row, and goes if that
// does.
action offer_back(record: Journal, town_name: Text) {
  restart if running for record

  notice = "Your year in {town_name} was moved to Past years."
  is_wanted = await race(
    () => await toasts.show_with_button(notice, "Bring it back", duration: 30s),
    () => {
      await until not saves.past.has(record)
      false
    },
  )
  if is_wanted { open(record) }
}
