import ./designs { Design }
import ./samples { hamlet, truck }

fn next_headlines(edit year: Game) -> List<Text> {
  before = copy year
  year.pass_week()
  headlines(before, year)
}

test "the news follows a closure, from its detour to its reopening" {
  var year = Game(hamlet([truck, truck]), [0; 4])
  year.order(0, :mosaic(Design { pattern: :waves, ground: :teal, accent: :ivory }))
  expect next_headlines(edit year) == ["No new potholes."]
  expect next_headlines(edit year)
    == ["2 new potholes opened.", "Trucks are breaking up Pear Lane, Ivy Lane."]
  expect next_headlines(edit year).has("The mosaic on High Avenue has set.")
  for week in 4..=14 {
    expect next_headlines(edit year).has("Fresh tiles are out of the kiln.") == (week == 13)
  }
}
