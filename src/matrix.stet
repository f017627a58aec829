// A square system of complex equations.
import ./complex { Complex }

// The cells are one allocation, so that a model too large for the machine fails at once.
pub type Matrix { size: Size, cells: List<Complex> }

pub fn Matrix.zero(size: Size) -> Matrix {
  Matrix { size, cells: List.filled(size * size, Complex {}) }
}

pub fn Matrix.add(edit self, row: Size, column: Size, value: Complex) {
  require row < @size, column < @size

  @cells[row * @size + column] += value
}

simd fn subtract_multiple(edit row: [Complex], factor: Complex, other: [Complex]) {
  require row.size == other.size

  for at in 0..row.size { row[at] -= factor * other[at] }
}

// Returns the x for which this matrix times x is `right`, or none if the matrix is singular. It's
// Gaussian elimination, with the largest cell of each column as the pivot.
pub fn Matrix.solve(take self, take right: List<Complex>) -> List<Complex>? {
  require right.size == @size

  n = @size
  var cells = take @cells
  for step in 0..n {
    var best = step
    for row in step + 1..n {
      if cells[row * n + step].abs_squared() > cells[best * n + step].abs_squared() { best = row }
    }

    for column in step..n { cells.swap(step * n + column, best * n + column) }
    right.swap(step, best)
    pivot = cells[step * n + step]
    if not (pivot.abs_squared() > 0.0) { return none }
    pivot_row = copy cells[step * n + step..(step + 1) * n]
    for row in step + 1..n {
      factor = cells[row * n + step] / pivot
      subtract_multiple(edit cells[row * n + step..(row + 1) * n], factor, pivot_row)
      right[row] -= factor * right[step]
    }
  }

  for row in reverse 0..n {
    var rest = right[row]
    for column in row + 1..n { rest -= cells[row * n + column] * right[column] }
    right[row] = rest / cells[row * n + row]
  }

  right
}
