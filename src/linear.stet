// The little linear algebra that the solver needs.

pub type Matrix = List<List<F64>>

// Rewrites every row in terms of a basis that's chosen from the rows themselves. Going through
// `preferred` in order, it takes each row that isn't a combination of those taken before, and
// column k then counts the k-th of them.
pub fn change_basis(edit rows: Matrix, preferred: [Int]) {
  var column = 0
  for candidate in preferred {
    largest = rows[candidate][column..].find_max_by(entry => entry.abs()) else return
    if rows[candidate][column + largest] == 0.0 { continue }
    for edit row in rows { row.swap(column, column + largest) }
    pivot = copy rows[candidate]
    for edit row in rows { substitute(edit row, pivot, column) }
    column += 1
  }
}

fn substitute(edit row: [F64], pivot: [F64], column: Int) {
  if row[column] == 0.0 { return }
  times = row[column] / pivot[column]
  for i, entry in pivot {
    rest = row[i] - times * entry

    // The entries are ratios of small whole numbers. One that cancels has to be exactly 0, or a
    // rounding error would count as a real dependence.
    row[i] = if rest.abs() < 1e-10 * row[i].abs() { 0.0 } else { rest }
  }

  row[column] = times
}

// Solves `matrix` × result = `target`. The matrix has to be symmetric and positive definite, so
// elimination needs no pivoting, and doesn't mind if its rows differ hugely in scale.
pub fn solve(take matrix: Matrix, take target: List<F64>) -> List<F64> {
  size = target.size
  for i in 0..size {
    for below in i + 1..size {
      times = matrix[below][i] / matrix[i][i]
      if times == 0.0 { continue }
      for j in i..size { matrix[below][j] -= times * matrix[i][j] }
      target[below] -= times * target[i]
    }
  }

  for i in reverse 0..size {
    for j in i + 1..size { target[i] -= matrix[i][j] * target[j] }
    target[i] /= matrix[i][i]
  }

  target
}

pub fn dot(a: [F64], b: [F64]) -> F64 {
  require a.size == b.size

  var sum = 0.0
  for i, entry in a { sum += entry * b[i] }
  sum
}

expect solve([[4.0, 2.0], [2.0, 3.0]], [0.0, -4.0]) == [1.0, -2.0]

test "a basis skips a row that depends on those before it" {
  var rows: Matrix = [[1.0, 0.0], [0.0, 1.0], [1.0, 2.0], [2.0, 4.0]]
  change_basis(edit rows, [2, 3, 0, 1])
  expect rows == [[0.0, 1.0], [0.5, -0.5], [1.0, 0.0], [2.0, 0.0]]
}
