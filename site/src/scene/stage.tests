import ../rules/bridges { Bridge }
import ../rules/coins { Coins }
import ../rules/framework { Framework }
import ../rules/survey { Survey }

// The furthest that any suspect moves a joint from where a sound bridge would have it. Sag is
// linear in the coins, so that's with the whole purse on one joint.
fn most_given_away(bridge: Bridge) -> F64 {
  survey = Survey(bridge)
  truss = survey.truss
  sound = Framework(truss, [])
  var most = 0.0
  for suspect in survey.suspects {
    faulty = Framework(truss, suspect.struts)
    for joint in truss.free_joints() {
      weights = Coins.all_on(joint, truss.joints.size).weights()
      if_sound = bent_places(truss, sound.movements(weights))
      for i, place in bent_places(truss, faulty.movements(weights)) {
        most = max(most, (place - if_sound[i]).length())
      }
    }
  }

  most
}

test "the picture gives a fault away by under 11 units with one soft strut, and 19 with two" {
  bridge = each(Bridge.all)
  expect most_given_away(bridge) < if bridge.most == 1 { 11.0 } else { 19.0 }
}
