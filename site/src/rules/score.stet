// How well the year is going. The measure is the time that drivers lose, against the same trips on
// perfect streets.
import json { Json }
import ./game { Game }
import ./road { Road }
import ./town { Town }
import ./traffic

pub data Benchmark {
  // What a week's trips cost when every street is smooth and open.
  smooth_seconds: Int,
  // The minutes that would be lost in each week of the year, if nothing were ever mended.
  neglected: List<Int>,
}

pub fn benchmark(take untouched: Game) -> Benchmark {
  smooth_seconds = smooth_week(untouched.town)
  while not untouched.is_over() {
    untouched.pass_week() catch _ { panic("the year isn't over") }
  }

  Benchmark {
    smooth_seconds,
    neglected: untouched.weekly_seconds.map(seconds => minutes_over(smooth_seconds, seconds)),
  }
}

fn smooth_week(place: Town) -> Int {
  traffic.route_drivers(place.layout, List.filled(place.street_count(), Road {}), place.drivers)
    .seconds()
}

// A pothole can happen to spread the queues better, but a week never counts as a gain.
fn minutes_over(smooth_seconds: Int, seconds: Int) -> Int {
  (max(seconds - smooth_seconds, 0) + 30) / 60
}

pub fn Benchmark.minutes_lost(self, seconds: Int) -> Int { minutes_over(@smooth_seconds, seconds) }

pub data Score { lost: Int, lost_if_neglected: Int }

// Covers the weeks that have finished.
pub fn Benchmark.score(self, weekly_seconds: [Int]) -> Score {
  Score {
    lost: weekly_seconds.sum(seconds => @minutes_lost(seconds)),
    lost_if_neglected: @neglected[..weekly_seconds.size].sum(),
  }
}

// This is negative while the roadwork has cost drivers more than it has saved them.
pub fn Score.percent_saved(self) -> Int {
  // A saving or a loss is rounded down to a whole percent, and a loss is never shown as a saving.
  spec saved = @lost_if_neglected - @lost
  claim if @lost_if_neglected > 0 and saved >= 0 {
    result * @lost_if_neglected <= 100 * saved < (result + 1) * @lost_if_neglected
  }

  claim if @lost_if_neglected > 0 and saved < 0 {
    (result - 1) * @lost_if_neglected < 100 * saved <= result * @lost_if_neglected
  }

  claim if @lost_if_neglected >= 0 and saved <= 0 { result <= 0 }

  if @lost_if_neglected == 0 { return 0 }
  100 * (@lost_if_neglected - @lost) / @lost_if_neglected
}

pub table Rank | label: Str           | least_percent: Int {
  spectator    | "Pothole Spectator"  | 0
  apprentice   | "Apprentice Patcher" | 20
  setter       | "Tile Setter"        | 45
  artisan      | "Street Artisan"     | 63
  master       | "Master Mosaicist"   | 70
}

pub Rank is Json

// The report's medals and its next goal count on the ranks being in order.
claim every index in 1..Rank.all.size {
  Rank.all[index - 1].least_percent < Rank.all[index].least_percent < 100
}

spec fn Score.earns(self, rank: Rank) -> Bool {
  100 * (@lost_if_neglected - @lost) >= rank.least_percent * @lost_if_neglected
}

pub fn Score.rank(self) -> Rank {
  // It's the highest rank that has been earned.
  claim if @lost_if_neglected > 0 {
    (result == :spectator or @earns(result))
      and every higher: Rank { Int(higher) <= Int(result) or not @earns(higher) }
  }

  Rank.all.last_where(rank => @percent_saved() >= rank.least_percent) else :spectator
}

// In the same town, losing less time never earns a lower rank.
pub proof fn better_play_ranks_no_lower(better: Score, worse: Score) {
  require better.lost <= worse.lost and better.lost_if_neglected == worse.lost_if_neglected > 0
  claim if better.rank() returns high and worse.rank() returns low { Int(high) >= Int(low) }
}
