// Solves linear equations whose matrix is symmetric and positive definite, as the stiffness matrix
// of any rigid framework is.

// A pivot this much smaller than its row's diagonal is only rounding error.
const least_pivot = 1e-9

// The lower triangle L for which L times its transpose is the matrix.
pub type Factors { rows: List<List<F64>> }

// Returns none if the matrix isn't positive definite.
pub fn factor(matrix: [List<F64>]) -> Factors? {
  var rows = List<List<F64>>()
  for i, entries in matrix {
    var row = List<F64>()
    for j in 0..i { row.push((entries[j] - dot(row, rows[j], j)) / rows[j][j]) }

    pivot = entries[i] - dot(row, row, i)
    if pivot <= entries[i] * least_pivot { return none }
    row.push(pivot.sqrt())
    rows.push(row)
  }

  Factors { rows }
}

// Returns the x for which the matrix times x is `right_side`.
pub fn Factors.solve(self, right_side: [F64]) -> List<F64> {
  var x = List<F64>()
  for i, row in @rows { x.push((right_side[i] - dot(row, x, i)) / row[i]) }

  for i, row in reverse @rows {
    x[i] /= row[i]
    for j in 0..i { x[j] -= row[j] * x[i] }
  }

  x
}

fn dot(a: [F64], b: [F64], count: Int) -> F64 {
  var total = 0.0
  for i in 0..count { total += a[i] * b[i] }
  total
}
