// Weighted least squares, for a small and fixed number of terms.

pub const term_count = 5
pub type Terms = [F64; term_count]

// The normal equations. The matrix is symmetric, so only its upper half is kept.
pub type Fit {
  matrix: [Terms; term_count] = [[0.0; term_count]; term_count],
  right: Terms = [0.0; term_count],
}

pub fn Fit.new() -> Fit { Fit {} }

pub fn Fit.add(edit self, terms: Terms, value: F64, weight: F64) {
  for row in 0..term_count {
    weighted = weight * terms[row]
    for column in row..term_count { @matrix[row][column] += weighted * terms[column] }
    @right[row] += weighted * value
  }
}

// Returns the coefficients that fit best. A term that the earlier ones already account for gets
// zero, as happens when there are fewer values than terms.
pub fn Fit.solve(self) -> Terms {
  var matrix = copy @matrix, right = copy @right, is_used = [false; term_count]
  for pivot in 0..term_count {
    // If less than this is left of a term, it's only rounding error.
    is_used[pivot] = matrix[pivot][pivot] > 1e-12 * @matrix[pivot][pivot]
    if not is_used[pivot] { continue }
    for row in pivot + 1..term_count {
      factor = matrix[pivot][row] / matrix[pivot][pivot]
      for column in row..term_count { matrix[row][column] -= factor * matrix[pivot][column] }
      right[row] -= factor * right[pivot]
    }
  }

  var coefficients = [0.0; term_count]
  for row in reverse 0..term_count {
    if not is_used[row] { continue }
    var rest = right[row]
    for column in row + 1..term_count { rest -= matrix[row][column] * coefficients[column] }
    coefficients[row] = rest / matrix[row][row]
  }

  coefficients
}

pub fn evaluate(coefficients: Terms, terms: Terms) -> F64 {
  var total = 0.0
  for i in 0..term_count { total += coefficients[i] * terms[i] }
  total
}
