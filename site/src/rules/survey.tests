test "the suspects are each strut, each pair, or both" {
  expect Survey(:footbridge).suspects.size == 11
  expect Survey(:fish_belly).suspects.size == 15 * 14 / 2
  expect Survey(:viaduct).suspects.size == 21 + 21 * 20 / 2
}

test "a suspect is named by its struts" {
  expect Survey(:footbridge).name_of(3) == "BD"
  expect Survey(:fish_belly).name_of(1) == "AC+EG"
}
