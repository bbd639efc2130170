// The cart's trip over the repaired bridge. Its place is its distance from the left bank.
import ./framework { Framework }
import ./truss { Truss }

// In coins. It's more than the purse holds, which is why no test breaks a soft strut.
pub const cart_weight = 10.0

// A plank this long leads from each bank onto the deck.
pub const ramp_length = 1.0

// The cart's weight on each joint. The road passes it to the deck joints on either side, in
// proportion to how near they are.
pub fn cart_weights(truss: Truss, x: F64) -> List<F64> {
  deck = truss.deck()
  var stops: List<F64> = [-ramp_length]
  for joint in deck { stops.push(truss.joints[joint].place.x) }
  stops.push(truss.length() + ramp_length)

  var weights = List.filled(truss.joints.size, 0.0)
  for i, joint in deck {
    (before, here, after) = (stops[i], stops[i + 1], stops[i + 2])
    share = if x <= here { (x - before) / (here - before) } else { (after - x) / (after - here) }
    weights[joint] = cart_weight * max(share, 0.0)
  }

  weights
}

// A soft strut gives way when the cart is over the joint that works it hardest.
pub data Snap { strut: Int, joint: Int }

// Returns none if the cart gets across.
pub fn first_snap(truss: Truss, soft: [Int]) -> Snap? {
  claim (result is none) == soft.is_empty()
  claim if result is some(snap) { soft.has(snap.strut) }

  framework = Framework(truss, soft)
  var first: Snap? = none
  for strut in soft {
    joint = hardest_joint(truss, framework, strut)
    if first is some(snap) and truss.joints[snap.joint].place.x <= truss.joints[joint].place.x {
      continue
    }

    first = Snap { strut, joint }
  }

  first
}

fn hardest_joint(truss: Truss, framework: Framework, strut: Int) -> Int {
  truss.deck().max_by(joint => force_at(truss, framework, strut, joint))
    else panic("a bridge has no deck")
}

fn force_at(truss: Truss, framework: Framework, strut: Int, joint: Int) -> F64 {
  framework.tensions(cart_weights(truss, truss.joints[joint].place.x))[strut].abs()
}
