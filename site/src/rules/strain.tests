import ./bridges { Bridge }
import ./gauges { Gauges, Setup, are_apart }
import ./helpers { all_loads }
import ./survey { Survey }

// One coin on B leaves 5/6 on A and 1/6 on G. A diagonal carries 5/4 of the shear, and a level
// strut a quarter of the bending moment at the joint across from it.
test "one coin on the footbridge's B works every strut, as worked out by hand" {
  truss = Bridge.footbridge.truss()
  found = strains(truss, [0, 1, 0, 0, 0, 0, 0])
  in_24ths: List<(Text, Int)> = [
    ("AC", 15), ("CE", 9), ("EG", 3), ("BD", -12), ("DF", -6), ("AB", -25), ("BC", -5), ("CD", 5),
    ("DE", -5), ("EF", 5), ("FG", -5),
  ]

  for i, (name, tension) in in_24ths {
    expect truss.struts[i].name == name
    expect found[i].work == if tension > 0 { Work.stretched } else { :squeezed }
    expect found[i].force.is_near(F64(tension.abs()) / 24.0, 1e-9)
  }
}

test "a twentieth of a coin is the least force that shows" {
  expect [0.05, 0.049, 0.0, -0.049, -0.05].map(tension => strain_of(tension).description())
    == ["stretched by 0.1 coins", "spared", "spared", "spared", "squeezed by 0.1 coins"]
}

// A player spares a strut to keep it out of a reading, and would be misled if it still showed.
test "under any coins, a bare strut that's soft reads like a sound one at every joint" {
  survey = Survey(each(Bridge.all))
  free = survey.truss.free_joints()
  for coins in all_loads(survey.truss) {
    for strut, strain in strains(survey.truss, coins.weights()) {
      if strain.work != :spared { continue }
      for second in free[1..] {
        setup = Setup { coins, gauges: Gauges { first: free[0], second } }
        expect not are_apart(survey.singles[strut].reading(setup), survey.sound.reading(setup))
      }
    }
  }
}

// How to play teaches this. Rounding can hide a small share of the sag, but can't turn it round.
test "a lone soft strut adds to a gauge's sag if its two colors agree, and takes from it if not" {
  set_time_limit(120s)
  survey = Survey(each(Bridge.all))
  (truss, free) = (survey.truss, survey.truss.free_joints())
  for coins in all_loads(truss).filter(load => load.hung() == 6) {
    for_coins = strains(truss, coins.weights())
    for i, first in free {
      setup = Setup { coins, gauges: Gauges { first, second: free[(i + 1) % free.size] } }
      sound = survey.sound.reading(setup).first
      for strut, for_gauge in strains(truss, load_for(setup, :first).weights()) {
        extra = survey.singles[strut].reading(setup).first - sound
        expect match (for_coins[strut].work, for_gauge.work) {
          (:spared, _) | (_, :spared) => extra.abs() <= 1
          (:stretched, :stretched) | (:squeezed, :squeezed) => extra >= 0
          else => extra <= 0
        }
      }
    }
  }
}

expect all_loads(Bridge.footbridge.truss()).size == 462
