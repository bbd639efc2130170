import ../rules/bridges { Bridge }
import ../rules/survey { Survey }

// Any other way to hang the coins reads somewhere between these trials and zero.
test "no reading goes off the dial" (bridge: Bridge) {
  survey = Survey(bridge)
  for suspect in survey.suspects {
    for setup in survey.trials {
      reading = suspect.response.reading(setup)
      expect lowest_mark <= min(reading.first, reading.second)
      expect max(reading.first, reading.second) <= highest_mark
    }
  }
}
