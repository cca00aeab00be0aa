// Solves a square system of linear equations.

pub type Matrix { size: Size, cells: List<F64> }

// A square of zeros.
pub fn Matrix.new(size: Size) -> Matrix { Matrix { size, cells: List.filled(size * size, 0.0) } }

pub fn Matrix.add(edit self, row: Size, column: Size, value: F64) {
  @cells[row * @size + column] += value
}

// Returns the x for which self × x = values. It doesn't pivot, so each cell on the diagonal has to
// outweigh the rest of its column. It skips zeros, since few compartments are joined to one
// another.
pub fn Matrix.solve(take self, take values: List<F64>) -> List<F64> {
  require values.size == @size

  size = @size
  for pivot in 0..size {
    for row in pivot + 1..size {
      if @cells[row * size + pivot] == 0.0 { continue }
      factor = @cells[row * size + pivot] / @cells[pivot * size + pivot]
      for column in pivot..size {
        @cells[row * size + column] -= factor * @cells[pivot * size + column]
      }

      values[row] -= factor * values[pivot]
    }
  }

  for row in reverse 0..size {
    for column in row + 1..size { values[row] -= @cells[row * size + column] * values[column] }
    values[row] /= @cells[row * size + row]
  }

  values
}

test "solves three equations" {
  var matrix = Matrix(3)
  for at, value in [4.0, -1.0, 0.0, -2.0, 4.5, -1.0, -1.0, 0.0, 2.0] {
    matrix.add(at / 3, at % 3, value)
  }

  for at, found in matrix.solve([2.0, 4.0, 5.0]) { expect found.is_near(F64(at + 1), 1e-14) }
}
