test "the verdict says less, more or as much just when that's so" (neglected: u16, other: u16) {
  lost = max(each(Int(other), Int(neglected) + each(-1, 0, 1)), 0)
  said = verdict(Score { lost, lost_if_neglected: neglected })
  expect said.contains("less time") == (lost < neglected)
  expect said.contains("more time") == (lost > neglected)
  expect said.contains("as much time") == (lost == neglected)
  expect not said.contains(" 0%") and not said.contains("-")
}
