// The calendar, and a year's weather. Weeks are counted from 0.
import random

pub const weeks_in_season = 13
pub const weeks_in_year = 52

// The columns are each week's chances, out of 100.
pub table Season | label: Str | frost: Int | downpour: Int | rain: Int {
  spring         | "Spring"   | 8          | 10            | 35
  summer         | "Summer"   | 0          | 12            | 12
  autumn         | "Autumn"   | 6          | 24            | 42
  winter         | "Winter"   | 55         | 8             | 25
}

// `wear` is what a week of it does to every street, whether or not anyone drives there.
pub table Weather | label: Str | wear: Size {
  fair            | "Fair"     | 0
  rain            | "Rain"     | 12
  downpour        | "Downpour" | 28
  frost           | "Frost"    | 22
  thaw            | "Thaw"     | 70
}

// Help tells the player that bad weather wears every street, and that a thaw is the worst.
claim every sky: Weather { (sky.wear == 0) == (sky == :fair) }
claim every sky: Weather { sky == :thaw or sky.wear < Weather.thaw.wear }
claim Weather.rain.wear < Weather.downpour.wear

// When the year is over, it's spring again.
pub fn season_of(week: Int) -> Season { Season.all[week / weeks_in_season % 4] }

pub fn year(seed: Int) -> List<Weather> {
  claim result.size == 52 and result[45] == :frost and result[0] != :thaw
  claim every week in 13..26 { result[week] != :frost }
  claim every week in 1..52 {
    (result[week] == :thaw) == (result[week - 1] == :frost and result[week] != :frost)
  }

  var rng = random.stream(seed, 1), weeks = List<Weather>()
  for week in 0..weeks_in_year {
    weeks.push(choose(week, rng.below(100), weeks.last() == :frost))
  }

  weeks
}

// Midwinter always freezes, so that no year goes without a frost.
const midwinter = 45

fn choose(week: Int, roll: Int, was_frozen: Bool) -> Weather {
  season = season_of(week)
  if roll < season.frost or week == midwinter { return :frost }
  if was_frozen { return :thaw }
  if roll < season.frost + season.downpour { return :downpour }
  if roll < season.frost + season.downpour + season.rain { :rain } else { :fair }
}

test "a thaw comes just when a frost ends, and summer never freezes" (seed: u16) {
  weeks = year(seed)
  expect weeks.size == 52 and weeks[39..].has(:frost) and not weeks[13..26].has(:frost)
  for week in 1..52 {
    expect (weeks[week] == :thaw) == (weeks[week - 1] == :frost and weeks[week] != :frost)
  }
}

expect Weather.all.map(sky => sky.wear) == [0, 12, 28, 22, 70]

test "each season has its own chances of frost, downpour and rain" {
  (week, chances) = each((12, [8, 10, 35]), (13, [0, 12, 12]), (26, [6, 24, 42]), (51, [55, 8, 25]))
  skies = List.filled_by(100, roll => choose(week, roll, false))
  expect [Weather.frost, :downpour, :rain].map(sky => skies.count(it => it == sky)) == chances
}
