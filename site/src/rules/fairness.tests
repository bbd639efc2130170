import ./bridges { Bridge }
import ./framework { Framework }

fn unfair_struts(bridge: Bridge) -> List<Text> {
  survey = Survey(bridge)
  var names = List<Text>()
  for i, strut in survey.truss.struts {
    if telltale(survey, i) is none { names.push(strut.name) }
  }

  names
}

test "any of the footbridge's struts can be singled out" {
  expect unfair_struts(:footbridge).is_empty()
}

// Only a post meets the deck at C and at I, so the deck struts on each side always pull alike.
test "struts that always carry the same force are never chosen" {
  expect unfair_struts(:camelback) == ["AC", "CE", "GI", "IJ"]
}

test "most struts of every bridge are fair" (bridge: Bridge) {
  expect unfair_struts(bridge).size <= 5
}

// The proof goes by the survey's whole-number tables, so this asks the solver afresh.
test "in its telltale test, a fair strut reads two marks from every other and from a sound bridge" {
  survey = Survey(each(Bridge.all))
  truss = survey.truss
  singles = List.filled_by(truss.struts.size, strut => Framework(truss, [strut]))
  for strut, framework in singles {
    setup = telltale(survey, strut) else continue
    own = marks_on(framework, setup)
    for other, rival in singles + [Framework(truss, [])] {
      if other == strut { continue }
      theirs = marks_on(rival, setup)
      expect max((own[0] - theirs[0]).abs(), (own[1] - theirs[1]).abs()) >= 2.0
    }
  }
}

// Half a mark rounds up. The footbridge has sags of just 26.5, which the solver gives a hair short.
fn marks_on(framework: Framework, setup: Setup) -> List<F64> {
  moved = framework.movements(setup.coins.weights())
  [setup.gauges.first, setup.gauges.second].map(joint => (0.5 + 1e-9 - moved[joint].y).floor())
}
