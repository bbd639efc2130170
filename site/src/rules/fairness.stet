// Which struts may be chosen as faults. Some struts have a twin that sags the bridge in just the
// same way, and it would be unfair to hide one of those.
import ./gauges { Response, Setup, are_apart }
import ./survey { Survey, is_available }
import ./truss { Truss }

// The rule: some test that a player can set up tells this strut from every other single strut, and
// from a bridge with nothing wrong.
pub spec fn is_fair(truss: Truss, strut: Int) -> Bool {
  0 <= strut < truss.struts.size and any setup: Setup {
    is_available(truss, setup) and separates(truss, strut, setup)
  }
}

spec fn separates(truss: Truss, strut: Int, setup: Setup) -> Bool {
  own = Response(truss, [strut]).reading(setup)
  are_apart(own, Response(truss, []).reading(setup)) and every other in 0..truss.struts.size {
    other == strut or are_apart(own, Response(truss, [other]).reading(setup))
  }
}

// Finds a test that shows the strut to be fair.
pub fn telltale(survey: Survey, strut: Int) -> Setup? {
  require 0 <= strut < survey.singles.size
  claim if result is some(setup) {
    is_available(survey.truss, setup) and separates(survey.truss, strut, setup)
  }

  claim if result is not none { is_fair(survey.truss, strut) }

  survey.trials.first_where(setup => singles_out(survey, strut, setup))
}

fn singles_out(survey: Survey, strut: Int, setup: Setup) -> Bool {
  require 0 <= strut < survey.singles.size
  claim result == separates(survey.truss, strut, setup)

  own = survey.singles[strut].reading(setup)
  for other, response in survey.singles {
    if other != strut and not are_apart(own, response.reading(setup)) { return false }
  }

  are_apart(own, survey.sound.reading(setup))
}
