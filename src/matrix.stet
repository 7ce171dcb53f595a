// Square matrices of wide numbers.

import ./wide { Wide }

pub type Matrix { pub readonly size: Size, rows: List<List<Wide>> }
  claim @rows.size == @size and every row in @rows { row.size == @size }

// Has this number all along its diagonal, and 0 elsewhere.
pub fn Matrix.diagonal(size: Size, entry: F64) -> Matrix {
  claim result.size == size

  rows = List.filled_by(size, row => {
    List.filled_by(size, column => Wide(if column == row { entry } else { 0.0 }))
  })

  Matrix { size, rows }
}

pub fn Matrix.at(self, row: Int, column: Int) -> Wide {
  proved require 0 <= row < @size and 0 <= column < @size

  @rows[row][column]
}

pub fn Matrix.add(edit self, row: Int, column: Int, amount: Wide) {
  proved require 0 <= row < @size and 0 <= column < @size

  @rows[row][column] = @rows[row][column].plus(amount)
}

// Inverts a symmetric matrix by Gauss-Jordan elimination, or returns none if it isn't positive
// definite. One that is needs no exchanges of rows.
pub fn Matrix.inverse(take self) -> Matrix? {
  claim if result is some(inverse) { inverse.size == old @size }

  size = @size
  var rows = take @rows
  for step in 0..size {
    invariant rows.size == size and every row in rows { row.size == size }

    pivot = replace(edit rows[step][step], Wide(1.0))
    if not pivot.high > 0.0 { return none }

    scaled = rows[step].map(entry => entry.over(pivot))
    for edit row in rows {
      factor = replace(edit row[step], Wide(0.0))
      if factor.high == 0.0 { continue }
      for column, edit entry in row { entry = entry.minus(factor.times(scaled[column])) }
    }

    rows[step] = scaled
  }

  Matrix { size, rows }
}
