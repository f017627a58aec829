import random

fn real_matrix(rows: [[F64; 2]; 2]) -> Matrix {
  Matrix { size: 2, cells: rows.flat_map(row => row.map(re => Complex { re })) }
}

const one_and_two: List<Complex> = [Complex { re: 1.0 }, Complex { re: 2.0 }]

test "a zero on the diagonal is swapped away" {
  expect real_matrix([[0.0, 1.0], [1.0, 0.0]]).solve(one_and_two) == one_and_two.reversed()
}

test "a tiny pivot is passed over, in any column" {
  size = 5
  tiny = each(0..size - 2)

  // Taking either 1e-20 as the pivot would round away the equation between them.
  var matrix = Matrix.zero(size)
  for at in 0..size {
    matrix.add(at, at, Complex { re: if at == tiny { 1e-20 } else { 1.0 } })
  }

  matrix.add(tiny, tiny + 1, Complex { re: 1.0 })
  matrix.add(tiny + 1, tiny, Complex { re: 1.0 })
  matrix.add(size - 1, tiny, Complex { re: 1e-20 })
  right = List.filled_by(size, at => Complex { re: if at == tiny + 1 { 2.0 } else { 1.0 } })
  expect matrix.solve(right) == List.filled(size, Complex { re: 1.0 })
}

test "a singular matrix has no solution" {
  expect real_matrix([[1.0, 2.0], [2.0, 4.0]]).solve(one_and_two) is none
}

test "the solution satisfies every equation" (seed: u16) {
  var rng = random.new(seed)
  size = rng.below(12)
  var matrix = Matrix.zero(size)
  for row in 0..size {
    for column in 0..size {
      matrix.add(row, column, Complex { re: rng.normal(), im: rng.normal() })
    }
  }

  right = List.filled_by(size, _ => Complex { re: rng.normal(), im: rng.normal() })
  solution = matrix.solve(right) else panic("a random matrix isn't singular")
  for row in 0..size {
    var total = Complex {}
    for column in 0..size {
      total += matrix.cells[row * size + column] * solution[column]
    }

    expect (total - right[row]).abs() < 1e-10
  }
}
