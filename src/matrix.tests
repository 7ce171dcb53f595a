// Its entries are 1 / (row + column + 1), and it's famously hard to invert.
fn hilbert(size: Size) -> Matrix {
  var matrix = Matrix.diagonal(size, 0.0)
  for row in 0..size {
    for column in 0..size {
      matrix.add(row, column, Wide(1.0).over(Wide(F64(row + column + 1))))
    }
  }

  matrix
}

test "a small matrix gets its exact inverse" {
  inverse = hilbert(3).inverse() else panic("it has an inverse")
  expect inverse.rows.map(row => row.map(entry => entry.high))
    == [[9.0, -36.0, 30.0], [-36.0, 192.0, -180.0], [30.0, -180.0, 180.0]]
}

test "a matrix that an F64 couldn't invert gets ten good digits" {
  inverse = hilbert(14).inverse() else panic("it has an inverse")
  expect inverse.at(0, 0).high.is_near(14.0 * 14.0, 1e-8)
}

test "a matrix that isn't positive definite is refused" {
  expect Matrix.diagonal(2, each(0.0, -1.0, F64.nan())).inverse() is none
}
