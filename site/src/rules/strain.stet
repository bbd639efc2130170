// What a load does to each strut of a sound bridge. The colors come from here, so they can't give
// the faults away.
import ./coins { Coins }
import ./framework { Framework }
import ./gauges { Gauge, Setup }
import ./truss { Truss }

// A force below this many coins doesn't show. Nearly every strut of the viaduct carries a little of
// any load, so without this none of them would look spared.
const least_force = 0.05

pub type Work = stretched | squeezed | spared

// `force` is in coins, and is never negative.
pub data Strain { work: Work, force: F64 }

// The load that the struts are colored for: the coins as they hang, or else the whole purse on a
// gauge's joint.
pub fn load_for(setup: Setup, gauge: Gauge?) -> Coins {
  claim result.stacks.size == setup.coins.stacks.size
  claim if gauge is some(chosen) {
    every joint, stack in result.stacks {
      stack == (if joint == setup.gauges.joint_of(chosen) { 6 } else { 0 })
    }
  } else {
    result == setup.coins
  }

  chosen = gauge else return setup.coins
  Coins.all_on(setup.gauges.joint_of(chosen), setup.coins.stacks.size)
}

pub fn strains(truss: Truss, weights: [F64]) -> List<Strain> {
  spec tensions = Framework(truss, []).tensions(weights)
  claim result.size == tensions.size
  claim every strut, strain in result { shows(strain, tensions[strut]) }

  Framework(truss, []).tensions(weights).map(strain_of)
}

// A strut is bare only if it carries less than a twentieth of a coin.
spec fn shows(strain: Strain, tension: F64) -> Bool {
  (if tension >= 0.05 { strain.work == :stretched and strain.force == tension })
    and (if tension <= -0.05 { strain.work == :squeezed and strain.force == -tension })
    and (if -0.05 < tension < 0.05 { strain.work == :spared })
}

fn strain_of(tension: F64) -> Strain {
  if tension.abs() < least_force { return Strain { work: :spared, force: 0.0 } }
  Strain { work: if tension > 0.0 { :stretched } else { :squeezed }, force: tension.abs() }
}

// Such as "squeezed by 2.5 coins".
pub fn Strain.description(self) -> Text {
  if @work == :spared { "spared" } else { "{@work.name} by {@force.to_fixed(1)} coins" }
}
