import ./coins { Coins }
import ./gauges { Gauges }

// With the purse on C and the gauges on C and E, a sound footbridge reads 27.8 and 19.3. A soft AC
// makes that 31.4 and 21.1, a soft CE 35.9 and 27.4, and a soft AB or BC 36.1 and 23.5.
test "a reading keeps the suspects that are within a mark of it on both gauges" {
  survey = Survey(:footbridge)
  setup = Setup { coins: Coins.all_on(2, 7), gauges: Gauges { first: 2, second: 4 } }
  cases: List<(Int, Int, Text)> = [
    (36, 23, "AB BC"), (37, 22, "AB BC"), (38, 23, ""), (36, 25, ""), (36, 26, "CE"),
  ]
  for (first, second, names) in cases {
    left = survivors(survey, survey.all_suspects(), setup, Reading { first, second })
    expect left.map(suspect => survey.name_of(suspect)).join(" ") == names
  }
}

test "the best trial tells any two of the footbridge's struts apart" {
  (a, b) = (each(0..11), each(0..11))
  survey = Survey(:footbridge)
  setup = best_trial(survey, [a, b], [])
  expect are_apart(survey.expected(a, setup), survey.expected(b, setup)) == (a != b)
}
