import ./samples { car, hamlet, truck }

test "closing the avenue would load both lanes, and closing an unused lane would change nothing" {
  year = Game(hamlet([car, car, truck]), [0; 4])
  surge = Surge { street: 1, cars: 2, trucks: 1, wear: 336 }
  expect surges(year, 0) == [surge, Surge { ..surge, street: 2 }]
  expect surges(year, 1).is_empty()
}
