import ./designs { Design }
import ./game { Game }
import ./samples { car, hamlet, high_avenue, ivy_lane, pear_lane, truck }
import ./town

fn next_headlines(edit year: Game) -> List<Headline> {
  year.pass_week()
  year.headlines
}

test "the news follows a closure, from its detour to its reopening" {
  var year = Game(hamlet([truck, truck]), [0; 4])
  year.order(high_avenue, :mosaic(Design { pattern: :waves, ground: :teal, accent: :ivory }))
  expect next_headlines(edit year) == [:opened(0)]
  expect next_headlines(edit year) == [:opened(2), :trucks_broke([pear_lane, ivy_lane])]
  expect next_headlines(edit year).has(:mosaic_set(high_avenue))
  for week in 4..=14 {
    expect next_headlines(edit year).has(:kiln_fired) == (week == 13)
  }
}

test "trucks aren't blamed for a pothole on an avenue, or on a lane that only cars used" {
  var year = Game(hamlet([truck, town.Driver { ..car, to: 2 }]), [999, 999, 0, 0])
  expect next_headlines(edit year) == [:opened(2)]
}

test "trucks are blamed for the lane that they broke, even if it now drives them away" {
  var year = Game(hamlet([town.Driver { ..truck, to: 2 }]), [0, 1900, 0, 0])
  expect next_headlines(edit year) == [:opened(1), :trucks_broke([pear_lane])]
  expect year.traffic().loads[pear_lane].trucks == 0
}

test "a finished fill isn't announced as a mosaic" {
  var year = Game(hamlet([]), [1000, 0, 0, 0])
  year.order(high_avenue, :fill(:plum))
  expect next_headlines(edit year) == [:opened(0)]
}
