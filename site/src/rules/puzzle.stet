// A bridge with its hidden faults.
import random
import ./deduction
import ./fairness { is_fair }
import ./gauges { Reading, Response, Setup }
import ./survey { Survey }

// `culprit` is the suspect that's really soft. Only the rules can see it, so that no view draws it.
pub type Puzzle { pub readonly survey: Frozen<Survey>, internal readonly culprit: Int }
  claim 0 <= @culprit < @survey.suspects.size
  claim every strut in @survey.suspects[@culprit].struts { is_fair(@survey.truss, strut) }

// Returns none if the culprit has a strut that no trial can single out.
pub fn Puzzle.if_fair(survey: Frozen<Survey>, culprit: Int) -> Puzzle? {
  require 0 <= culprit < survey.suspects.size
  claim if result is some(puzzle) {
    identical(puzzle.survey, survey) and puzzle.culprit == culprit
  }

  struts = survey.suspects[culprit].struts
  if struts.any(strut => fairness.telltale(survey.value, strut) is none) { return none }
  Puzzle { survey, culprit }
}

// The same seed always gives the same puzzle, so that one can be shared.
pub fn Puzzle.deal(survey: Frozen<Survey>, seed: Int) -> Puzzle {
  claim identical(result.survey, survey)
  claim deduction.is_found_within_par(survey.value, result.culprit)

  var rng = random.new(seed)

  // There are far more pairs than single struts, so the number of faults is drawn first.
  fault_count = rng.between(survey.bridge.fewest, survey.bridge.most)
  var culprits = survey.all_suspects().filter(i => survey.suspects[i].struts.size == fault_count)
  rng.shuffle(edit culprits)

  for culprit in culprits {
    puzzle = Puzzle.if_fair(survey, culprit) else continue
    if deduction.is_found_within_par(survey.value, culprit) { return puzzle }
  }

  panic("a bridge has no fair faults")
}

internal fn Puzzle.soft_struts(self) -> List<Int> {
  // There's always something to find, and there are spares enough to mend it.
  claim result.size == 1 or (result.size == 2 and result[0] != result[1])
  claim @survey.bridge.fewest <= result.size <= @survey.bridge.most
  claim every strut in result {
    0 <= strut < @survey.truss.struts.size and is_fair(@survey.truss, strut)
  }

  @survey.suspects[@culprit].struts
}

// What the gauges really show. Views have to ask the round.
internal fn Puzzle.reading(self, setup: Setup) -> Reading {
  claim result == Response(@survey.truss, @soft_struts()).reading(setup)

  @survey.expected(@culprit, setup)
}
