import ./bridges { Bridge }
import ./coins { Coins }
import ./gauges { Gauges }
import ./puzzle { Puzzle }
import ./round { Round }

test "a reading leaves as many suspects as the forecast said" (
  bridge: Bridge,
  seed: u8,
  hooks: [u8; 6],
) {
  survey = Frozen.of(Survey(bridge))
  free = survey.truss.free_joints()
  var round = Round(Puzzle.deal(survey, seed))
  var setup = Setup {
    coins: Coins(survey.truss.joints.size),
    gauges: Gauges { first: free[1], second: free[3] },
  }

  for hook in hooks[..bridge.readings_allowed()] {
    expect setup.coins.hang(free[Int(hook) % free.size])
    forecast = outcomes(survey.value, round.suspects(), setup)
    round.take_reading(setup)
    truth = forecast.first_where(outcome => outcome.suspect == round.puzzle.culprit)
    expect truth?.lookalikes == round.suspects().size
    expect round.suspects().size <= worst_case(forecast)
  }
}
