// The years that were replaced by others, and can be opened again.
import json { Json }
import ./journal { Journal }
import ./score { Rank }

pub const most_years = 12

// Weeks are counted from 1.
pub type Progress = in_week(Int) | finished(rank: Rank, percent_saved: Int)
pub Progress is Json

// What the list shows is kept with the journal, since playing twelve years again takes seconds.
pub data PastYear { journal: Journal, town_name: Text, progress: Progress }
pub PastYear is Json { journal as "record" }

// The most recently replaced comes first.
pub type Past { pub readonly years: List<PastYear> }
  claim @years.size <= 12
  claim every year in @years { not year.journal.moves.is_empty() }
  // allow(slow-guard): There are twelve at most.
  claim every later in 0..@years.size {
    every earlier in 0..later { @years[earlier].journal != @years[later].journal }
  }

pub Past is Json

pub fn Past.new() -> Past { Past { years: [] } }

pub fn Past.has(self, journal: Journal) -> Bool { @years.any(year => year.journal == journal) }

// Records that `opened`, which is a new year or a listed one, is now played in place of `replaced`.
pub fn Past.exchange(edit self, replaced: PastYear, opened: Journal) {
  spec before = old self
  spec others =
    before.years.filter(year => year.journal != replaced.journal and year.journal != opened)
  claim if replaced.journal.moves.is_empty() or replaced.journal == opened {
    @years == others
  } else {
    @years == [replaced] + others[..min(others.size, 11)]
  }

  // The year that was being played is never lost.
  claim replaced.journal.moves.is_empty() or replaced.journal == opened or @has(replaced.journal)

  // Nor is a listed one, unless it's the oldest and twelve later ones are listed.
  claim every year in before.years {
    year.journal == opened
      or @has(year.journal)
      or (before.years.last() == year and @years.size == 12)
  }

  // Opening a listed year pushes none out.
  claim if before.has(opened) {
    every year in before.years { year.journal == opened or @has(year.journal) }
  }

  var years = @years.filter(year => year.journal != replaced.journal and year.journal != opened)
  if not replaced.journal.moves.is_empty() and replaced.journal != opened {
    years.insert(0, replaced)
  }

  years.truncate(most_years)
  @years = years
}
