test "the suspects are each strut, each pair, or both" {
  expect Survey(:footbridge).suspects.size == 11
  expect Survey(each(:camelback, :cantilever, :arch)).suspects.size == 17
  expect Survey(:fish_belly).suspects.size == 15 * 14 / 2
  expect Survey(:viaduct).suspects.size == 21 + 21 * 20 / 2
}

// Each is proved to be one of the bridge's struts or pairs, so if they differ, none is left out.
test "no suspect is listed twice" {
  suspects = Survey(each(Bridge.all)).suspects
  expect Set.of(suspects.map(suspect => suspect.struts.sorted())).size == suspects.size
}

test "a suspect is named by its struts" {
  expect Survey(:footbridge).name_of(3) == "BD"
  expect Survey(:fish_belly).name_of(1) == "AC+EG"
}
