import ./framework { Framework, softness }
import ./vector { Vector }

// These two tests together say that the answer is the physical one, without the stiffness matrix:
// each strut obeys Hooke's law, the supports hold, and the forces on each joint balance.
test "every joint of every bridge balances" (bridge: Bridge, weak: [u8; 2], coins: [u8; 12]) {
  (truss, soft, weights) = loaded(bridge, weak, coins)
  tensions = Framework(truss, soft).tensions(weights)

  var pulls = weights.map(weight => Vector { y: -weight })
  for i, strut in truss.struts {
    pull = truss.span_of(strut) * (tensions[i] / truss.span_of(strut).length())
    pulls[strut.from] += pull
    pulls[strut.to] -= pull
  }

  for i, joint in truss.joints {
    if joint.support != :pin { expect pulls[i].x.is_near(0.0, 1e-7) }
    if joint.support == :free { expect pulls[i].y.is_near(0.0, 1e-7) }
  }
}

test "struts stretch by Hooke's law, and supports hold" (
  bridge: Bridge,
  weak: [u8; 2],
  coins: [u8; 12],
) {
  (truss, soft, weights) = loaded(bridge, weak, coins)
  framework = Framework(truss, soft)
  (moved, tensions) = (framework.movements(weights), framework.tensions(weights))

  for i, strut in truss.struts {
    span = truss.span_of(strut)
    stretch = span.dot(moved[strut.to] - moved[strut.from]) / span.length()
    factor = if soft.has(i) { F64(softness) } else { 1.0 }
    expect stretch.is_near(factor * tensions[i] * span.length() / truss.stiffness, 1e-7)
  }

  for i, joint in truss.joints {
    if joint.support == :pin { expect moved[i].x == 0.0 }
    if joint.support != :free { expect moved[i].y == 0.0 }
  }
}

fn loaded(bridge: Bridge, weak: [u8], coins: [u8]) -> (Truss, List<Int>, List<F64>) {
  truss = bridge.truss()
  soft = weak.map(n => Int(n) % truss.struts.size)
  weights = coins[..truss.joints.size].map(n => F64(n))
  (truss, soft, weights)
}

test "a strut runs under each stretch of the road" (bridge: Bridge) {
  truss = bridge.truss()
  deck = truss.deck()
  expect deck.size >= 4 and truss.joints[deck[0]].place.x == 0.0
  for i in 1..deck.size {
    expect truss.struts.any(strut => strut.from == deck[i - 1] and strut.to == deck[i])
  }
}
