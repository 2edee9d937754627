// The years that were replaced by others, and can be opened again.
import json { Json }
import ./journal { Journal }
import ./score { Rank }

pub const most_years = 12

// Weeks are counted from 1.
pub type Progress = in_week(Int) | finished(rank: Rank, percent_saved: Int)
pub Progress is Json

// What the list shows is kept with the journal, since playing twelve years again takes seconds.
pub data PastYear { record: Journal, town_name: Text, progress: Progress }
pub PastYear is Json

// The most recently replaced comes first.
pub type Past { pub readonly years: List<PastYear> }
  claim @years.size <= 12
  claim every year in @years { not year.record.moves.is_empty() }
  // allow(slow-guard): There are twelve at most.
  claim every later in 0..@years.size {
    every earlier in 0..later { @years[earlier].record != @years[later].record }
  }

pub Past is Json

pub fn Past.new() -> Past { Past { years: [] } }

pub fn Past.has(self, record: Journal) -> Bool { @years.any(year => year.record == record) }

// Records that `opened`, which is a new year or a listed one, is now played in place of `replaced`.
pub fn Past.exchange(edit self, replaced: PastYear, opened: Journal) {
  spec before = old self
  spec others =
    before.years.filter(year => year.record != replaced.record and year.record != opened)
  claim if replaced.record.moves.is_empty() or replaced.record == opened {
    @years == others
  } else {
    @years == [replaced] + others[..min(others.size, 11)]
  }

  // The year that was being played is never lost.
  claim replaced.record.moves.is_empty() or replaced.record == opened or @has(replaced.record)

  // Nor is a listed one, unless it's the oldest and twelve later ones are listed.
  claim every year in before.years {
    year.record == opened
      or @has(year.record)
      or (before.years.last() == year and @years.size == 12)
  }

  // Opening a listed year pushes none out.
  claim if before.has(opened) {
    every year in before.years { year.record == opened or @has(year.record) }
  }

  var years = @years.filter(year => year.record != replaced.record and year.record != opened)
  if not replaced.record.moves.is_empty() and replaced.record != opened {
    years.insert(0, replaced)
  }

  years.truncate(most_years)
  @years = years
}
