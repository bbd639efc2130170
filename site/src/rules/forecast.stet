// What a test would show for each suspect, worked out before a reading is spent on it.
import ./gauges { Reading, Setup, are_apart }
import ./survey { Survey }

// `extra` is how much further than a sound bridge this suspect would sag. `lookalikes` counts the
// suspects that the test couldn't tell from it, and includes itself.
pub data Outcome { key suspect: Int, extra: Reading, lookalikes: Int }

pub fn outcomes(survey: Survey, suspects: [Int], setup: Setup) -> List<Outcome> {
  sound = survey.sound.reading(setup)
  readings = suspects.map(suspect => survey.expected(suspect, setup))
  List.filled_by(suspects.size, i => Outcome {
    suspect: suspects[i],
    extra: readings[i].minus(sound),
    lookalikes: readings.count(other => not are_apart(other, readings[i])),
  })
}

// The most suspects that could be left after the reading.
pub fn worst_case(forecast: [Outcome]) -> Int {
  forecast.map(outcome => outcome.lookalikes).max() else 0
}
