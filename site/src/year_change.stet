// Starting a new year or opening a past one, in place of the year that's being played.
import widgets/toasts
import ./figures
import ./play
import ./rules/journal { Journal }
import ./rules/past { PastYear }
import ./rules/town { Seed }
import ./saves

pub fn start(seed: Seed) {
  _ = saves.catch_up()
  change_to(Journal { seed })
}

// Opens a past year, unless another tab has taken it off the list.
pub fn open(journal: Journal) {
  _ = saves.catch_up()
  if saves.past.has(journal) { change_to(journal) }
}

// Makes this the year being played, and puts the one that it replaces among the past years.
fn change_to(opened: Journal) {
  replaced = PastYear {
    journal: play.journal,
    town_name: play.town.name,
    progress: if play.year.is_over() {
      :finished(figures.tally.rank(), figures.tally.percent_saved())
    } else {
      :in_week(play.year.week() + 1)
    },
  }

  var past = copy saves.past
  past.exchange(replaced, opened)
  if not saves.save_change_of_year(opened, past) { return }
  play.resume(opened)

  // A damaged year keeps only the moves before the damage.
  if play.journal != opened { saves.save(play.journal) }
  if saves.past.has(replaced.journal) { offer_back(replaced.journal, replaced.town_name) }
}

// One press too many can replace a year. The offer is a short cut to its row, and goes if that
// does.
action offer_back(journal: Journal, town_name: Text) {
  restart if running for journal

  notice = "Your year in {town_name} was moved to Past years."
  is_wanted = await race(
    () => await toasts.show_with_button(notice, "Bring it back", duration: 30s),
    () => {
      await until not saves.past.has(journal)
      false
    },
  )
  if is_wanted { open(journal) }
}
