// What a test would show for each suspect, worked out before a reading is spent on it.
import ./gauges { Reading, Setup, are_apart }
import ./survey { Survey }

// `extra` is how much further than a sound bridge this suspect would sag. `lookalikes` counts the
// suspects that the test couldn't tell from it, and includes itself.
pub data Outcome { key suspect: Int, extra: Reading, lookalikes: Int }

pub fn outcomes(survey: Survey, suspects: [Int], setup: Setup) -> List<Outcome> {
  claim result.size == suspects.size
  claim every i, outcome in result {
    outcome.suspect == suspects[i]
      and outcome.extra == survey.expected(suspects[i], setup).minus(survey.sound.reading(setup))
  }

  // The count is of the suspects that the notebook would keep, if this one were the true one.
  claim every outcome in result {
    outcome.lookalikes == suspects.count(other => {
      not are_apart(survey.expected(other, setup), survey.expected(outcome.suspect, setup))
    })
  }

  sound = survey.sound.reading(setup)
  readings = suspects.map(suspect => survey.expected(suspect, setup))
  List.filled_by(suspects.size, i => Outcome {
    suspect: suspects[i],
    extra: readings[i].minus(sound),
    lookalikes: readings.count(other => not are_apart(other, readings[i])),
  })
}

// The most suspects that could be left after the reading.
pub fn worst_case(forecast: [Outcome]) -> Int {
  claim every outcome in forecast { outcome.lookalikes <= result }
  claim forecast.is_empty() or any outcome in forecast { outcome.lookalikes == result }

  forecast.map(outcome => outcome.lookalikes).max() else 0
}
