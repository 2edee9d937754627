// The years that were replaced by others, and can be opened again.
import json { Json }
import ./journal { Journal }

pub const most_years = 12

// The most recently replaced comes first.
pub type Past { pub readonly years: List<Journal> }
  claim @years.size <= 12
  claim every year in @years { not year.moves.is_empty() }
  // allow(slow-guard): There are twelve at most.
  claim every later in 0..@years.size {
    every earlier in 0..later { @years[earlier] != @years[later] }
  }

pub Past is Json

pub fn Past.new() -> Past { Past { years: [] } }

// Records that `opened` is now played in place of `replaced`. It may be a new year, or a listed
// one.
pub fn Past.exchange(edit self, replaced: Journal, opened: Journal) {
  spec before = old @years
  spec others = before.filter(year => year != replaced and year != opened)
  claim if replaced.moves.is_empty() or replaced == opened {
    @years == others
  } else {
    @years == [replaced] + others[..min(others.size, 11)]
  }

  // The year that was being played is never lost.
  claim replaced.moves.is_empty() or replaced == opened or @years.has(replaced)

  // Nor is a listed one, unless it's the oldest and twelve later ones are listed.
  claim every year in before {
    year == opened or @years.has(year) or (before.last() == year and @years.size == 12)
  }

  // Opening a listed year pushes none out.
  claim if before.has(opened) {
    every year in before { year == opened or @years.has(year) }
  }

  var years = @years.filter(year => year != replaced and year != opened)
  if not replaced.moves.is_empty() and replaced != opened { years.insert(0, replaced) }
  years.truncate(most_years)
  @years = years
}
