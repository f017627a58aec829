import random

fn real_matrix(rows: [[F64; 2]; 2]) -> Matrix {
  Matrix { size: 2, cells: rows.flat_map(row => row.map(re => Complex { re })) }
}

const one_and_two: List<Complex> = [Complex { re: 1.0 }, Complex { re: 2.0 }]

test "a zero on the diagonal is swapped away" {
  expect real_matrix([[0.0, 1.0], [1.0, 0.0]]).solve(one_and_two) == one_and_two.reversed()
}

test "a singular matrix has no solution" {
  expect real_matrix([[1.0, 2.0], [2.0, 4.0]]).solve(one_and_two) is none
}

test "the solution satisfies every equation" (seed: u16) {
  var rng = random.new(seed)
  size = rng.below(12)
  var matrix = Matrix.zero(size)
  for row in 0..size {
    for column in 0..size {
      matrix.add(row, column, Complex { re: rng.normal(), im: rng.normal() })
    }
  }

  right = List.filled_by(size, _ => Complex { re: rng.normal(), im: rng.normal() })
  solution = matrix.solve(right) else panic("a random matrix isn't singular")
  for row in 0..size {
    var total = Complex {}
    for column in 0..size {
      total += matrix.cells[row * size + column] * solution[column]
    }

    expect (total - right[row]).abs() < 1e-10
  }
}
