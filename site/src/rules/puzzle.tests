import ./bridges { Bridge }

test "every bridge deals many different puzzles, with as many faults as it says" (bridge: Bridge) {
  survey = Frozen.of(Survey(bridge))
  var culprits = Set<Int>(), counts = Set<Int>()
  for seed in 0..30 {
    puzzle = Puzzle.deal(survey, seed)
    culprits.add(puzzle.culprit)
    counts.add(puzzle.soft_struts().size)
  }

  expect culprits.size >= 9
  expect counts == Set.of([bridge.fewest, bridge.most])
}

test "a seed gives the same puzzle each time" (seed: Int) {
  survey = Frozen.of(Survey(:footbridge))
  expect Puzzle.deal(survey, seed).culprit == Puzzle.deal(survey, seed).culprit
}

test "a strut with a twin is refused" {
  survey = Frozen.of(Survey(:camelback))
  expect survey.name_of(0) == "AC" and Puzzle.if_fair(survey, 0) is none
  expect survey.name_of(2) == "EG" and Puzzle.if_fair(survey, 2) is not none
}
