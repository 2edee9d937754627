import ./samples { car, hamlet, truck }

test "a busy street with one pothole ranks above unused ones with more" {
  ranking = worst_first(Game(hamlet([car, truck, truck]), [1000, 2000, 0, 5000]))
  expect ranking.map(entry => "{entry.name} {entry.jolts}")
    == ["High Avenue 3", "End Street 0", "Pear Lane 0", "Ivy Lane 0"]
}
