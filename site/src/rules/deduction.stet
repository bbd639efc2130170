// How readings narrow down the suspects, and which test to try next. A suspect is given by its
// position in the survey's list.
import ./gauges { Reading, Setup, are_apart }
import ./survey { Survey }

// Comparing every pair of a few hundred suspects would be slow, so advice goes by a sample.
const sample_size = 24

// Whether the suspect could have given this reading.
pub fn fits(survey: Survey, suspect: Int, setup: Setup, reading: Reading) -> Bool {
  not are_apart(survey.expected(suspect, setup), reading)
}

pub fn survivors(survey: Survey, suspects: [Int], setup: Setup, reading: Reading) -> List<Int> {
  suspects.filter(suspect => fits(survey, suspect, setup, reading))
}

// What the suspects that are left say about one strut.
pub type Standing = cleared | suspected | guilty

pub fn standing_of(survey: Survey, suspects: [Int], strut: Int) -> Standing {
  blaming = suspects.count(suspect => survey.suspects[suspect].struts.has(strut))
  if blaming == 0 { :cleared } else if blaming == suspects.size { :guilty } else { :suspected }
}

// The untried trial that confuses the fewest pairs of suspects. Of those that tie, it takes the one
// whose closest pair is furthest apart, since that's the easiest to read.
pub fn best_trial(survey: Survey, suspects: [Int], tried: [Setup]) -> Setup {
  claim survey.trials.has(result)
  claim not result.is_covered_by(tried)

  sample = sample_of(suspects)
  untried = survey.trials.filter(setup => not setup.is_covered_by(tried))
  untried.min_by(setup => confusion(sample.map(suspect => survey.expected(suspect, setup))))
    else panic("a bridge has no trials")
}

fn sample_of(suspects: [Int]) -> List<Int> {
  count = min(suspects.size, sample_size)
  List.filled_by(count, i => suspects[i * suspects.size / count])
}

fn confusion(readings: [Reading]) -> (Int, Int) {
  var confused_pairs = 0, closest = Int.max_value()
  for i, reading in readings {
    for other in readings[..i] {
      if not are_apart(reading, other) { confused_pairs += 1 }
      gap = reading.minus(other)
      closest = min(closest, max(gap.first.abs(), gap.second.abs()))
    }
  }

  (confused_pairs, -closest)
}

// Whether always taking the best trial leaves only `culprit` within the bridge's par.
pub fn is_found_within_par(survey: Survey, culprit: Int) -> Bool {
  var suspects = survey.all_suspects(), tried = List<Setup>()
  for _ in 0..survey.bridge.par {
    setup = best_trial(survey, suspects, tried)
    suspects = survivors(survey, suspects, setup, survey.expected(culprit, setup))
    tried.push(setup)
  }

  suspects == [culprit]
}
