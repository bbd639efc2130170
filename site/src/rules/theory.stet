// A solo player's guess at what's soft.
import json { Json }
import ./gauges { Reading, Response, Setup }
import ./survey { Survey }

// A pair is in order, so that there's only one way to write each theory.
pub data Theory { struts: List<Int> }
  where struts.size == 1 or (struts.size == 2 and struts[0] < struts[1])

Theory is Json

// Naming one strut twice gives the theory that it alone is soft.
pub fn Theory.new(one: Int, other: Int) -> Theory {
  claim every strut: Int { result.struts.has(strut) == (strut == one or strut == other) }

  Theory { struts: if one == other { [one] } else { [min(one, other), max(one, other)] } }
}

pub proof fn order_makes_no_other_theory(one: Int, other: Int) {
  claim Theory(one, other) == Theory(other, one)
}

// It needn't be a suspect, since the fish belly allows a theory of one strut.
pub fn Theory.suits(self, survey: Survey) -> Bool {
  claim result
    == ((@struts.size == 1 or survey.bridge is :fish_belly | :viaduct)
      and every strut in @struts { 0 <= strut < survey.truss.struts.size })

  @struts.size <= survey.bridge.most and @struts.all(strut => 0 <= strut < survey.truss.struts.size)
}

// What the gauges would show if just these struts were soft.
pub fn Theory.expected(self, survey: Survey, setup: Setup) -> Reading {
  Response(survey.truss, @struts).reading(setup)
}
