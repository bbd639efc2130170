import ./truss { joint }

// Two 3-4-5 triangles back to back, which is small enough to work out by hand.
const king_post = Truss(
  [joint("A", 0, 0, :pin), joint("B", 4, 3), joint("C", 4, 0), joint("D", 8, 0, :roller)],
  "AB BD AC CD BC",
  stiffness: 2.0,
)

// Three struts hold up D, which is one more than it needs, so their stiffness decides their shares.
const three_hangers = Truss(
  [joint("A", -3, 4, :pin), joint("B", 0, 4, :pin), joint("C", 3, 4, :pin), joint("D", 0, 0)],
  "AD BD CD",
  stiffness: 1.0,
)

fn are_near(found: [F64], expected: [F64]) -> Bool {
  if found.size != expected.size { return false }
  for i, number in found {
    if not number.is_near(expected[i], 1e-9) { return false }
  }

  true
}

fn sags(truss: Truss, soft: [Int], weights: [F64]) -> List<F64> {
  Framework(truss, soft).movements(weights).map(movement => -movement.y)
}

test "a king post's rafters are squeezed, and its tie and post are stretched" {
  expect are_near(Framework(king_post, []).tensions([0, 0, 6, 0]), [-5, -5, 4, 4, 6])
  expect are_near(Framework(king_post, []).tensions([0, 6, 0, 0]), [-5, -5, 4, 4, 0])
}

// By virtual work, C sags by the sum of force² × length / (stiffness × load), which is
// (125 + 125 + 64 + 64 + 108) / 12. The post's own share is 9.
test "a king post sags as virtual work says" {
  expect are_near(sags(king_post, [], [0, 0, 6, 0]), [0, 31.5, 40.5, 0])
}

test "a soft strut's share of the sag is three times as large" {
  expect are_near(sags(king_post, [4], [0, 0, 6, 0]), [0, 31.5, 58.5, 0])
}

test "a soft strut that carries nothing adds no sag" {
  expect are_near(sags(king_post, [4], [0, 6, 0, 0]), [0, 31.5, 31.5, 0])
}

test "the roller slides by as much as the tie stretches" {
  expect are_near(Framework(king_post, []).movements([0, 0, 6, 0]).map(m => m.x), [0, 8, 8, 16])
}

test "a weight on a support moves nothing" {
  expect sags(king_post, [], [5, 0, 0, 5]) == [0.0, 0.0, 0.0, 0.0]
}

// For a sag of 1, the upright pulls with 1/4, or 1/12 if it's soft. Each slanting hanger pulls with
// 0.8/5, of which 0.8 is upward.
test "a soft strut sheds its load to the struts beside it" {
  expect are_near(Framework(three_hangers, []).tensions([0, 0, 0, 0.506]), [0.16, 0.25, 0.16])
  weight = 0.256 + 1.0 / 12.0
  expect are_near(Framework(three_hangers, [1]).tensions([0, 0, 0, weight]), [
    0.16,
    1.0 / 12.0,
    0.16,
  ])
}

test "a truss that can fold has no solution" {
  without_post = Framework(king_post, []).springs[..4]
  is_held = [true, true, false, false, false, false, false, true]
  expect cholesky.factor(stiffness_matrix(without_post, is_held)) is none
}
