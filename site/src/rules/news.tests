import ./designs { Design }
import ./game { Game }
import ./samples { car, hamlet, truck }
import ./town

fn next_headlines(edit year: Game) -> List<Text> {
  year.pass_week()
  year.headlines
}

test "the news follows a closure, from its detour to its reopening" {
  var year = Game(hamlet([truck, truck]), [0; 4])
  year.order(0, :mosaic(Design { pattern: :waves, ground: :teal, accent: :ivory }))
  expect next_headlines(edit year) == ["No new potholes."]
  expect next_headlines(edit year)
    == ["2 new potholes opened.", "Trucks are breaking up Pear Lane, Ivy Lane."]
  expect next_headlines(edit year).has("The mosaic on High Avenue has set.")
  for week in 4..=14 {
    expect next_headlines(edit year).has("Fresh tiles are out of the kiln.") == (week == 13)
  }
}

test "trucks aren't blamed for a pothole on an avenue, or on a lane that only cars used" {
  var year = Game(hamlet([truck, town.Driver { ..car, to: 2 }]), [999, 999, 0, 0])
  expect next_headlines(edit year) == ["2 new potholes opened."]
}

test "trucks are blamed for the lane that they broke, even if it now drives them away" {
  var year = Game(hamlet([town.Driver { ..truck, to: 2 }]), [0, 1900, 0, 0])
  expect next_headlines(edit year) == ["1 new pothole opened.", "Trucks are breaking up Pear Lane."]
  expect year.traffic().loads[1].trucks == 0
}

test "a finished fill isn't announced as a mosaic" {
  var year = Game(hamlet([]), [1000, 0, 0, 0])
  year.order(0, :fill(:plum))
  expect next_headlines(edit year) == ["No new potholes."]
}
