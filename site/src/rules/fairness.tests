import ./bridges { Bridge }

fn unfair_struts(bridge: Bridge) -> List<Text> {
  survey = Survey(bridge)
  var names = List<Text>()
  for i, strut in survey.truss.struts {
    if telltale(survey, i) is none { names.push(strut.name) }
  }

  names
}

test "any of the footbridge's struts can be singled out" {
  expect unfair_struts(:footbridge).is_empty()
}

// Only a post meets the deck at C and at I, so the deck struts on each side always pull alike.
test "struts that always carry the same force are never chosen" {
  expect unfair_struts(:camelback) == ["AC", "CE", "GI", "IJ"]
}

test "most struts of every bridge are fair" (bridge: Bridge) {
  expect unfair_struts(bridge).size <= 5
}
