// Works out how a truss bends under weights, by the direct stiffness method. Every strut is a
// spring, and the joints settle where the forces on each of them balance. Weights and forces are in
// coins, and movements are in gauge marks.
import ./cholesky
import ./truss { Strut, Truss }
import ./vector { Vector }

// A soft strut stretches this many times as far as a sound one.
pub const softness = 3

// Joint j has two unknowns, its movement across at 2j and its movement up at 2j + 1.
pub type Framework { springs: List<Spring>, is_held: List<Bool>, factors: cholesky.Factors }

type Spring { from: Int, to: Int, direction: Vector, stiffness: F64 }

// `soft` lists the weakened struts, by their positions in the truss.
pub fn Framework.new(truss: Truss, soft: [Int]) -> Framework {
  springs = List.filled_by(truss.struts.size, i => spring_for(truss, truss.struts[i], soft.has(i)))
  is_held = truss.joints.flat_map(joint => [joint.support == :pin, joint.support != :free])
  factors = cholesky.factor(stiffness_matrix(springs, is_held)) else panic("the truss isn't rigid")
  Framework { springs, is_held, factors }
}

fn spring_for(truss: Truss, strut: Strut, is_soft: Bool) -> Spring {
  span = truss.span_of(strut)
  sound = truss.stiffness / span.length()
  stiffness = if is_soft { sound / F64(softness) } else { sound }
  Spring { from: strut.from, to: strut.to, direction: span / span.length(), stiffness }
}

// How much longer the spring gets when each of its four unknowns grows by one.
fn Spring.stretches(self) -> [(Int, F64); 4] {
  (x, y) = (@direction.x, @direction.y)
  [(2 * @from, -x), (2 * @from + 1, -y), (2 * @to, x), (2 * @to + 1, y)]
}

fn stiffness_matrix(springs: [Spring], is_held: [Bool]) -> List<List<F64>> {
  var matrix = List.filled(is_held.size, List.filled(is_held.size, 0.0))
  for spring in springs {
    for (row, a) in spring.stretches() {
      for (column, b) in spring.stretches() {
        if not is_held[row] and not is_held[column] {
          matrix[row][column] += spring.stiffness * a * b
        }
      }
    }
  }

  // An unknown that a support holds gets the equation "it equals zero".
  for i, held in is_held {
    if held { matrix[i][i] = 1.0 }
  }

  matrix
}

// How far each joint moves, given the weight that hangs from each.
pub fn Framework.movements(self, weights: [F64]) -> List<Vector> {
  var forces = List.filled(@is_held.size, 0.0)
  for joint, weight in weights {
    if not @is_held[2 * joint + 1] { forces[2 * joint + 1] = -weight }
  }

  unknowns = @factors.solve(forces)
  List.filled_by(weights.size, j => Vector { x: unknowns[2 * j], y: unknowns[2 * j + 1] })
}

// The force in each strut. It's positive in one that's stretched, and negative in one that's
// squeezed.
pub fn Framework.tensions(self, weights: [F64]) -> List<F64> {
  moved = @movements(weights)
  @springs.map(spring => {
    spring.stiffness * spring.direction.dot(moved[spring.to] - moved[spring.from])
  })
}
