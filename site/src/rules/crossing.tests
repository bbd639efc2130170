import ./bridges { Bridge }
import ./fairness
import ./survey { Survey }

test "the cart's weight is shared between the joints on either side of it" {
  truss = Bridge.footbridge.truss()
  expect cart_weights(truss, 7.5) == [0.0, 0.0, 7.5, 0.0, 2.5, 0.0, 0.0]
  expect cart_weights(truss, 12.0) == [0.0, 0.0, 0.0, 0.0, 10.0, 0.0, 0.0]
  expect cart_weights(truss, 18.5) == [0.0, 0.0, 0.0, 0.0, 0.0, 0.0, 5.0]
  expect cart_weights(truss, -2.0).all(weight => weight == 0.0)
}

test "of two soft struts, the one that the cart strains first gives way" {
  truss = Bridge.footbridge.truss()
  (ab, fg) = (5, 10)
  expect first_snap(truss, [fg]) == Snap { strut: fg, joint: 4 }
  expect first_snap(truss, each([fg, ab], [ab, fg])) == Snap { strut: ab, joint: 2 }
}

// It would look like a trick if a strut snapped while it carried nothing.
test "the cart really loads every strut that can be soft" (bridge: Bridge) {
  survey = Survey(bridge)
  truss = survey.truss
  for strut in 0..truss.struts.size {
    if fairness.telltale(survey, strut) is none { continue }
    framework = Framework(truss, [strut])
    expect force_at(truss, framework, strut, hardest_joint(truss, framework, strut)) > 1.0
  }
}
